.garden {
  position: relative;
  container-type: inline-size;
  /* It's kept small enough that the year's button is on the screen with it. */
  width: min(100%, max(28rem, (100dvh - 23.5rem - var(--sign-room, 0rem) - var(--offer-room, 0rem)) * 1.6));
  margin-inline: auto;
  overflow: clip;
  border-radius: 12px;
  box-shadow: 0 0 0 1px #8a765099, 0 3px 10px #5a431a33;
  --water: #86bfd4;
}

.garden > svg { display: block; width: 100% }
.foreground { position: absolute; inset: 0; pointer-events: none }
.in-spring { --lawn: #acce7e; --crown: #86b85f; --fruit: #fde3ea }
.in-summer { --lawn: #9ac267; --crown: #4f8a45; --fruit: #b9d465 }
.in-autumn { --lawn: #bcbb72; --crown: #d08c38; --fruit: #bd3327 }
.in-winter { --lawn: #adbba8; --crown: #0000; --fruit: #0000; --window: #ffd66b }
.under-dry { --lawn: #d6cb82; --stream-width: 15 }
.under-cold { --lawn: #b2cbab }
.under-hard { --lawn: #eef3f6; --water: #c6e0ec }
.flooded { --stream-width: 70 }

.footpath, .trail { fill: none; stroke-linecap: round; stroke-linejoin: round }
.footpath { stroke: #f4ebc8a0; stroke-width: 12 }
.trail { stroke: #7a3d17; stroke-width: 4; stroke-dasharray: 0.1 10 }
.snore { fill: #27406b; stroke: #fff; stroke-width: 4; paint-order: stroke; font-size: 28px; font-style: italic; font-weight: 700 }

/* Rain and snow are one repeated tile, which slides down by its own height. */
.weather { position: absolute; inset: -180px 0 0; pointer-events: none }
.under-wet .weather { background: url(/rain.svg) #33506b1f; animation: fall 0.8s linear infinite }
.under-hard .weather { background: url(/snow.svg); animation: fall 5s linear infinite }

@keyframes fall {
  to { translate: 0 180px }
}
