.visit { display: grid; grid-template-columns: minmax(0, 1fr); gap: 0.55rem; width: min(100%, max(41rem, (100dvh - 23.5rem) * 1.6)); margin: auto }
header, footer { display: flex; align-items: center; gap: 0.5rem 0.7rem }
footer { flex-wrap: wrap; justify-content: end }
hgroup { display: flex; flex-flow: row wrap; align-items: baseline; gap: 0 0.7rem }
hgroup p { color: var(--faded); font-style: italic; white-space: nowrap }
h2 { margin: 0; font-size: 2.75rem; font-weight: 400; line-height: 1 }
p { margin: 0; line-height: 1.3 }
.keeper { margin-left: auto; text-align: end }
.afternoons { display: flex; align-items: center; justify-content: end; gap: 0.3rem; white-space: nowrap }
.afternoons span { width: 0.85rem; height: 0.85rem; border: 1.5px solid #b9851f; border-radius: 50%; background: #f4c445 }
.afternoons .spent { background: none; opacity: 0.5 }
.upheaval { color: #7a4a0c; font-size: 0.875em; font-style: italic; line-height: 1 }
.promise { display: flex; flex: 1 1 11rem; align-items: center; gap: 0.5rem; min-height: 2.6rem; font-style: italic }
.swatch { flex: none; height: 2rem; outline: 1px solid #2a140599; transition: width 0.3s }
.planning { display: grid; gap: 0.55rem }
footer button { min-width: 12.5rem }
footer .primary { min-width: 7rem }
.standing-orders { display: flex; flex-wrap: wrap; align-items: center; justify-content: space-between; gap: 0.3rem 0.5rem }

@media (max-width: 560px) {
  /* There's always room for an upheaval's line, or it would move the button that stops the keeper. */
  header { min-height: 4.25rem; font-size: 0.875rem; --cameo-size: 2.75rem }
  .upheaval { max-width: calc(100vw - 11.5rem); margin-left: auto }
  h2 { font-size: 2.25rem }
  hgroup p { font-size: inherit }
  .promise { flex-basis: 100% }
}

@media (forced-colors: active) {
  .afternoons span, .swatch { forced-color-adjust: none }
  .afternoons span { border-color: CanvasText; background: CanvasText }
  .afternoons .spent { background: none; opacity: 1 }
  .swatch { outline-color: CanvasText }
}
