.ending { display: grid; justify-items: center; gap: 0.9rem; max-width: 40rem; margin: auto; padding-block: 1rem }
.finale { width: min(100%, 32rem) }
h2 { margin: 0; font-size: clamp(2rem, 3.6vw, 3rem); font-weight: 400; line-height: 1; text-align: center; overflow-wrap: anywhere }
p { max-width: 32rem; margin: 0; font-size: 1.1rem; text-align: center; text-wrap: balance }
ul { display: grid; grid-template-columns: repeat(auto-fit, minmax(15rem, 1fr)); gap: 0.8rem 1.25rem; width: 100%; margin: 0.5rem 0 0; padding: 1.2rem 0 0; border-top: 1px solid var(--rule) }
li { display: flex; align-items: center; gap: 0.7rem; margin: 0; line-height: 1.25 }
.legacy { display: block; font-size: 0.92rem; font-style: italic }

/* The ending opens wherever the time buttons were scrolled to. It has no controls for this to cover. */
.ending :global(.unsaved) { position: sticky; top: 0.4rem }
