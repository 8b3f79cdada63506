/* A marker covers its part of the picture, and its tag hangs from one edge. */
.marker { position: absolute; display: flex; justify-content: center; min-height: 0; padding: 0; background: none; translate: -50% -50%; cursor: pointer }
.bed { align-items: end; width: 13cqw; height: 11.5cqw }
.shelter { align-items: end; width: 9cqw; height: 9cqw; translate: -50% -65% }
.works { align-items: start; width: 9cqw; height: 11cqw }

.tag {
  display: flex;
  flex: none;
  align-items: center;
  gap: 0.35em;
  padding: 0.15em 0.5em;
  border-radius: 1em;
  background: var(--leaf);
  box-shadow: 0 1px 3px #0005;
  font-size: clamp(0.62rem, 2.1cqw, 1rem);
  line-height: 1.25;
  white-space: nowrap;
}

.works .tag { background: #5e4028; color: var(--leaf) }
.works .missing { align-self: center; outline: 1px dashed var(--leaf); outline-offset: -2px }
.marker:hover .tag, [aria-pressed="true"] .tag { background: #f7d778; color: var(--ink) }
small { color: inherit; font-size: 0.85em; font-style: italic }
.tunnel .tag:not(.missing) { align-self: center; translate: 70% 0 }
.meadow { justify-content: end }
.meadow .tag { justify-content: center; min-width: 19cqw; margin-right: -3cqw }

/* What a crop is worth this season sits at the top corner of its bed. */
b { position: absolute; top: 8%; right: -12%; padding: 0 0.45em; border: 1px solid #fff; border-radius: 1em; background: #2f5a2c; color: #fff }
.barred { background: #a53a22; font-weight: 400 }

/* The words can't shrink with a small garden, so there each tag stands clear of what it names. */
@container (width < 30rem) {
  .tag:not(.missing) { padding: 0.05em 0.4em }
  .cellar .tag { align-self: start; translate: 0 -2.5cqw }
  .ramp .tag:not(.missing) { translate: calc(1cqw - 50%) calc(1.5cqw - 100%) }
  .footbridge .tag:not(.missing) { translate: 0 calc(1.5cqw - 100%) }
  .tunnel .tag:not(.missing) { translate: calc(50% + 4.5cqw) -1.5cqw }
  .plank .tag { align-self: start; translate: 0 calc(3cqw - 100%) }
  .doorstep .tag { margin-left: 7cqw }
  .rockery .tag { margin-left: 5cqw }
}

@media (forced-colors: active) {
  .marker[aria-pressed="true"] .tag { background: linear-gradient(Highlight 0 0) Canvas; color: HighlightText }
}
