.ring-strip { display: flex; align-items: start; gap: 0.25rem }
.slice { flex: 1; min-width: 0; cursor: ew-resize; touch-action: pan-y; user-select: none }
.bands { display: flex; height: 2.1rem; background: #0003 }
.bands span { box-shadow: inset -1px 0 #2a140580 }
.bands .lean { box-shadow: inset -1px 0 #e8c58a80 }
.bands .current { z-index: 1; margin-block: -3px; outline: 2px solid #f0ffff }
.reigns { display: flex; margin-top: 5px }
.reigns span { border-top: 3px solid }
.names { display: flex; height: 1.15em; font-size: clamp(0.65rem, 1vw, 0.8rem); line-height: 1.15 }
.names span { min-width: max-content; padding-inline: 3px; box-shadow: inset 1px 0 }

/* The bands are a picture of her shell, so they keep their own colors in a contrast theme. */
@media (forced-colors: active) {
  .bands, .reigns { forced-color-adjust: none }
  .bands { outline: 1px solid CanvasText; background: none }
  .bands .current { outline-color: CanvasText }
}
