.unsaved { display: flex; align-items: center; gap: 0.5rem; margin: 0; padding: 0.3rem 0.6rem; border: 1px solid #a53a22; border-radius: 8px; background: #fbe6dc; color: var(--ink); font-size: 0.9rem; line-height: 1.2; text-align: start; overflow-wrap: anywhere }
.unsaved :global(svg) { flex: none }
b, .unsaved :global(svg) { color: #a53a22 }
