.fetched { display: flex; align-items: center; gap: 0.5rem; margin: 0; padding: 0.2rem 0.5rem; border: 1px solid #d9967f; border-radius: 8px; background: #fbe6dc; color: var(--ink); font-size: 0.95rem; line-height: 1.2; overflow-wrap: anywhere; --cameo-size: 1.9rem }
b { color: #a53a22 }

@media (max-width: 560px) {
  label { gap: 0.4rem; font-size: 0.875rem }
}
