.offer { display: flex; flex-wrap: wrap; align-items: center; justify-content: center; gap: 0.3rem 0.5rem; margin-block: 0.2rem 0.4rem; padding: 0.3rem 0.6rem; border: 1px solid #d9b44a; border-radius: 8px; background: #fae7a8 }
p { flex: 1 1 auto; margin: 0; font-size: 0.95rem; line-height: 1.2; overflow-wrap: anywhere }
button { border: 1px solid #d9b44a; background: var(--leaf) }
