.ring-strip { display: flex; align-items: start; gap: 0.25rem }
.slice { flex: 1; min-width: 0; cursor: ew-resize; touch-action: pan-y; user-select: none }
.bands { display: flex; height: 2.1rem; background: #0003 }
.bands span { box-shadow: inset -1px 0 #2a140580 }
.bands .current { z-index: 1; margin-block: -3px; outline: 2px solid #f0ffff }
.reigns { display: flex; height: 1.4rem; margin-top: 5px; font-size: clamp(0.6rem, 1vw, 0.8rem) }
.reigns span { overflow: hidden; border-top: 3px solid; text-align: center }
