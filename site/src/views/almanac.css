.almanac { display: grid; grid-template-columns: repeat(4, minmax(0, 1fr)); gap: 0.5rem; container-type: inline-size }

.season {
  display: grid;
  grid-template: auto auto 1fr auto / minmax(0, 1fr);
  align-items: start;
  gap: 0.15rem;
  padding: 0.5rem 0.6rem;
  border: 1px solid var(--rule);
  border-top: 4px solid var(--season);
  border-radius: 8px;
  background: var(--leaf);
  line-height: 1.2;
  text-align: start;
  white-space: normal;
}

.season:hover { background: #fff }
.season[aria-current="true"] { box-shadow: 0 0 0 2px var(--season) }
.spring { --season: #7fae55 }
.summer { --season: #e0b23c }
.autumn { --season: #c46f35 }
.winter { --season: #7b9dba }
strong { display: flex; align-items: center; gap: 0.35rem; text-transform: capitalize }
small { color: var(--faded); font-size: 0.8rem }
small b { color: #a53a22 }
.outcome { min-height: 2.4em; font-size: 0.92rem }
.gauge { display: flex; align-items: center; gap: 0.4rem; font-size: 0.8rem }
.track { flex: 1; height: 6px; border-radius: 3px; background: #e9dfc6 }
.track span { display: block; height: 100%; border-radius: 3px; background: #5b8f45; transition: width 0.3s }
.poor .track span { background: #c9763a }

@container (width < 38rem) {
  .season { padding: 0.4rem }
  strong, .outcome { font-size: 0.87rem }
  small { font-size: 0.75rem }
}

@media (max-width: 560px) {
  .almanac { grid-template-columns: 1fr 1fr }
}

/* Stet's look gives what's chosen the theme's ink for a highlight, so it needs that paper too. */
@media (forced-colors: active) {
  .season[aria-current="true"] { border-color: CanvasText; outline-color: CanvasText; background: Highlight; color: HighlightText; box-shadow: none }
  .track { outline: 1px solid; background: none; color: ButtonText; forced-color-adjust: none }
  .gauge .track span { background: currentColor }
  [aria-current="true"] :is(small, b, .track) { color: HighlightText }
}
