.daybook { max-height: 100%; margin: 0; padding-inline: 0.5rem; border-radius: 4px; background: var(--leaf); color: var(--ink); font-size: 0.9rem }
.daybook :global(th), .daybook :global(td) { padding-inline: 0.4rem }
