.letter { width: min(34rem, 100vw - 1rem); max-width: none; background: var(--paper); color: var(--ink) }
.introduction { display: flex; align-items: center; gap: 1rem; --cameo-size: 5.5rem }
[tabindex="-1"] { outline: none }
h2 { margin: 0; font-size: 1.6rem; font-weight: 400; line-height: 1.1 }
small { color: var(--faded); font-size: 1rem; font-style: italic }
p, li { color: var(--ink); line-height: 1.3 }
li + li { margin-top: 0.3rem }

blockquote {
  margin: 1.1rem 0;
  padding: 1rem 1.25rem;
  border: 0;
  background: #fffdf6;
  box-shadow: 0 2px 8px #5a431a40;
  color: #27406b;
  font-size: 1.2rem;
  font-style: italic;
  line-height: 1.35;
  rotate: -1deg;
}

cite { display: block; margin-top: 0.4rem; font-size: 1rem; text-align: end }
.primary { width: 100%; margin-top: 1rem }
.letter :global(.unsaved) { margin-top: 1rem }
