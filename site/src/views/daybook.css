.daybook { container-type: inline-size; max-height: 100%; margin: 0; padding-inline: 0.25rem; border-radius: 4px; background: var(--leaf); color: var(--ink); font-size: 0.9rem }
.daybook :global(th), .daybook :global(td) { padding-inline: 0.4rem }

/* The columns share whatever width there is, so that none is out of view. Slant has the rest. */
.daybook :global(table) { width: 100%; min-width: 0 }
.daybook :global(th:nth-child(1)) { width: 13% }
.daybook :global(th:nth-child(2)) { width: 17% }
.daybook :global(th:nth-child(3)) { width: 16% }
.daybook :global(th:nth-child(4)) { width: 14% }
.daybook :global(th:nth-child(5)) { width: 18% }

@container (width < 30rem) {
  .daybook :global(th), .daybook :global(td) { padding-inline: 0.15rem; font-size: 0.78rem }
  .daybook :global(td) { padding-block: 0.2rem; line-height: 1.15 }
  .daybook :global(th button) { gap: 0; margin-inline: 0; padding-inline: 0; font-size: inherit }
  .daybook :global(th svg) { width: 0.7rem }
}

@media (forced-colors: active) {
  .daybook .row-link[aria-current="true"] { outline-color: CanvasText; color: HighlightText }
}
