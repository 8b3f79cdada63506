.memory {
  display: grid;
  grid-template-columns: 9.5rem 1fr;
  align-content: space-between;
  gap: 0.5rem 1rem;
  min-height: 13.5rem;
  padding: 0.8rem 1rem;
  border-radius: 4px;
  background: var(--leaf);
  color: var(--ink);
  box-shadow: 0 4px 16px #0006;
}

h3 { margin: 0; font-size: 1.2rem }
h3 small { color: var(--faded); font-size: 0.9rem; font-weight: 400 }
blockquote { margin: 0.15rem 0; padding: 0; border: 0; color: #27406b; font-size: 1.05rem; font-style: italic; line-height: 1.25 }
p { margin: 0; font-size: 0.875rem; line-height: 1.3 }

ul {
  display: grid;
  grid-column: 1 / -1;
  grid-template-columns: repeat(4, 1fr);
  gap: 0.4rem 0.75rem;
  margin: 0;
  padding: 0.45rem 0 0;
  border-top: 1px solid var(--rule);
  font-size: 0.85rem;
  line-height: 1.2;
  list-style: none;
}

li { min-height: 3.7em; margin: 0 }
li span { display: flex; align-items: center; gap: 0.3rem; color: var(--faded) }

.snapshot { width: 100%; border: 4px solid #fff; box-shadow: 0 1px 5px #0005; rotate: -2deg }
.air { fill: #bfe0ec }
.sun { fill: #ffd75e }
.cloud { fill: #fff }
.lawn { fill: #a5c474 }
.sky-dry .air { fill: #fbe3b0 }
.sky-dry .lawn { fill: #d6c47a }
.sky-wet .air, .sky-cold .air { fill: #b4bec6 }
.sky-wet .cloud { fill: #74828f }
.sky-dry .cloud, .sky-wet .sun, .sky-cold .sun { display: none }

/* A card that changed height would move the shell under the pointer that's reading it. */
@media (min-width: 1000px) {
  .memory { height: 14rem; overflow-y: auto }
}

@media (1000px <= width < 1280px) {
  .memory { grid-template-columns: 7rem 1fr; padding: 0.6rem 0.8rem }
  blockquote { font-size: 0.95rem }
}

@media (max-width: 560px) {
  .memory { grid-template-columns: 6rem 1fr; gap: 0.5rem 0.75rem }
  ul { grid-template-columns: 1fr 1fr }
  li { min-height: 0 }
}
