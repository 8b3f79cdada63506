.lawn, .long-grass, .terrace, .crown, .pond, .lane, .window { transition: fill 0.5s }
.lawn { fill: var(--lawn) }
.long-grass { fill: color-mix(in srgb, var(--lawn) 82%, #b8a92e) }
.tufts { fill: none; stroke: #3d5a2238; stroke-width: 1.5; stroke-linecap: round }
.terrace { fill: color-mix(in srgb, var(--lawn) 25%, #e0d5bb) }
.lane { fill: color-mix(in srgb, var(--lawn) 15%, #b3a38a); stroke: #857659; stroke-width: 2 }
.bank, .stream, .ripples { fill: none }
.bank { stroke: #5d6e3f66; stroke-width: 34 }
.stream { stroke: var(--water); stroke-width: var(--stream-width, 26); transition: stroke-width 0.6s }
.ripples { stroke: #fff9; stroke-width: 2; stroke-dasharray: 12 38; stroke-linecap: round }
.pond { fill: var(--water); stroke: #5d6e3f66; stroke-width: 6 }
.window { fill: var(--window, #b9d6df); stroke: #7b5648; stroke-width: 3 }
.crown { fill: var(--crown) }
.fruit { stroke: var(--fruit); stroke-width: 8; stroke-linecap: round }
