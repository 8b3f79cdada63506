.picker { width: min(37rem, 100vw - 1rem); max-width: none; background: var(--paper); color: var(--ink) }
h2 { margin: 0; font-size: 1.6rem; font-weight: 400 }
.about { margin: 0.25rem 0 0.75rem }
p b { color: #a53a22 }
.choices { display: grid; grid-template-columns: repeat(auto-fit, minmax(9rem, 1fr)); gap: 0.5rem; margin: 0 }

.choice {
  display: grid;
  grid-template-columns: 1fr;
  justify-items: center;
  gap: 0.1rem;
  padding: 0.6rem 0.4rem;
  border: 1px solid var(--rule);
  border-radius: 6px;
  background: var(--leaf);
  line-height: 1.2;
  text-align: center;
}

.choice:enabled:hover, .choice[aria-pressed="true"] { background: #fff; box-shadow: 0 0 0 2px #3f6b3a }
svg { width: auto; height: 3.8rem }
small { color: var(--faded); font-size: 0.8rem }
.figures { display: flex; justify-content: space-around; width: 100%; margin-top: 0.3rem; padding-top: 0.3rem; border-top: 1px solid var(--rule) }
.figures > span { display: grid; font-size: 1.2rem }
s { color: var(--faded); text-decoration-color: #a53a22; white-space: pre }
.footing { display: flex; align-items: center; gap: 1rem; margin-top: 0.75rem }
.footing p { flex: 1; margin: 0; color: var(--faded); font-size: 0.9rem; line-height: 1.25 }

/* Stet's look gives what's chosen the theme's ink for a highlight, so it needs that paper too. */
@media (forced-colors: active) {
  .choices .choice[aria-pressed="true"] { border-color: CanvasText; outline-color: CanvasText; background: Highlight; color: HighlightText; box-shadow: none }
}
