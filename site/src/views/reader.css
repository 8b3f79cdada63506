.reader {
  display: grid;
  grid-template: auto minmax(16rem, 1fr) auto auto auto / minmax(0, 1fr);
  gap: 0.4rem;
  padding: 0.75rem 1.5rem 1.1rem;
  background: radial-gradient(ellipse at 50% 36%, #35594a, var(--cloth) 65%);
  color: var(--paper);
}

header { display: flex; flex-wrap: wrap; align-items: center; justify-content: space-between; gap: 0.25rem 1rem }
.stage { position: relative; min-height: 0; margin: 0; padding: 0 }
.caption { margin: 0; color: var(--gold); font-style: italic; text-align: center }

@media (min-width: 1000px) {
  .reader { position: sticky; top: 0; height: 100dvh; min-height: 41rem; box-shadow: inset 14px 0 18px -12px #000a }
}

@media (max-width: 999px) {
  .reader { grid-template-rows: auto min(72vw, 30rem) auto auto auto; padding-inline: 0.75rem }
}
