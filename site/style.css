@import "stet/look";

@palette { color: #3f6b3a; gray: warm }

:root {
  --font-sans: "Iowan Old Style", "Palatino Linotype", Palatino, Georgia, "Liberation Serif", serif;
  --font-heading: var(--font-sans);
  --font-size: 1rem;
  --radius: 10px;
  --paper: #f7efdc;
  --leaf: #fffaee;
  --ink: #35281a;
  --faded: #6d5c45;
  --rule: #dccdab;
  --cloth: #1f3830;
  --gold: #e9bd62;
}

body { background: var(--cloth); color: var(--ink) }

/* The page is an open book, with the garden on the left and the shell on the right. */
.book { display: grid; grid-template-columns: minmax(0, 1fr); min-height: 100dvh; background: var(--paper); color: var(--ink) }

@media (min-width: 1000px) {
  .book { grid-template-columns: minmax(0, 1.08fr) minmax(0, 1fr) }
}

.left-page { display: flex; flex-direction: column; padding: 0.4rem clamp(0.75rem, 2vw, 2rem) 1rem }
/* The garden gives up this much height, so that the time buttons stay on the screen. */
.left-page:has(.unsaved) { --sign-room: 2.5rem }
.left-page:has(.offer) { --offer-room: 3.25rem }
.running-head { display: flex; align-items: center; gap: 0.25rem; color: var(--faded) }
.running-head h1 { margin: 0 auto 0 0; font-size: 1rem; font-style: italic; font-weight: 400; letter-spacing: 0.02em }
.left-page button:where(:not(.plain, .primary, .ghost, .small, .lines *)) { border: 1px solid var(--rule); background: var(--leaf) }
/* Her name may be one word that is wider than a phone. */
.book :is(blockquote, .introduction, .about, .caption, dialog h2) { overflow-wrap: anywhere }
.cameo { flex: none; width: var(--cameo-size, 3.5rem); height: auto; border: 2px solid #b79a5c; border-radius: 50% }

@media (prefers-reduced-motion: reduce) {
  .book * { animation: none !important; transition: none !important }
}

/* The tortoise, wherever it's drawn. */
.tortoise { display: block; width: 100% }
.ring { stroke: #2a140599; stroke-width: 0.045; stroke-linejoin: round; cursor: pointer }
.ring:where(.lean) { stroke: #e8c58a; stroke-width: 0.008 }
/* Hairlines run together until they're magnified, so every tenth has a bolder line. */
.ring:where(.lean[data-ring$="0"]) { stroke-width: 0.028 }
.ring:first-child { stroke: #24130a; stroke-width: 1.1; vector-effect: non-scaling-stroke }
.ring.lit { fill: #f0ffff; stroke: #f0ffff; stroke-width: 2; vector-effect: non-scaling-stroke }
/* The line round a ring is wider than a hairline, and would take the touches meant for one. */
.tortoise .ring { pointer-events: fill }
.figurine { pointer-events: none }
.figurine .ring:first-child { stroke-width: 0.7 }
.seam, .marked { pointer-events: none; stroke-linejoin: round; vector-effect: non-scaling-stroke }
.seam { stroke: #24130a; stroke-width: 1.2 }
.ring.lean:first-child:not(.lit), .ring.lean:first-child ~ .seam { stroke: #e8c58a }
.marked { fill: #f0ffff99; fill-rule: evenodd; stroke: #f0ffff; stroke-width: 0.8 }
.skin { fill: #a39a62; stroke: #4a4224; stroke-width: 0.6; stroke-linecap: round; stroke-linejoin: round }
.skin .crease { fill: none; stroke: #6f673b }
.skin .claws { stroke: #efe2bb; stroke-width: 2.4 }
.skin .eye { fill: #1d150c; stroke: none }
.skin .far { fill: #7f7748 }
.figurine .skin { stroke-width: 1.8 }
.walking .leg { animation: plod 0.18s ease-in-out infinite alternate }
.walking .offbeat .leg { animation-direction: alternate-reverse }

@keyframes plod {
  from { rotate: -18deg }
  to { rotate: 18deg }
}
