.opener { border: 1px solid var(--rule); background: var(--leaf) }
.instructions { width: min(37rem, 100vw - 1rem); max-width: none; background: var(--paper); color: var(--ink) }
h2 { margin: 0; outline: none; font-size: 1.6rem; font-weight: 400; line-height: 1.1 }
p { margin: 0.25rem 0 0.75rem; line-height: 1.3 }
small { color: var(--faded); font-size: 0.875rem }
.blank { padding: 1rem; border: 1px dashed var(--rule); border-radius: 6px; color: var(--faded); font-style: italic; text-align: center }
.line { display: grid; flex: 1; line-height: 1.2 }
.line b { color: #27406b; font-style: italic; font-weight: 400 }
form { display: flex; flex-flow: row wrap; align-items: end; gap: 0.5rem; margin-top: 0.75rem }
form > select { flex: 1 1 auto; width: auto }
.kind, form small { flex-basis: 100% }
.close { width: 100%; margin-top: 1rem }
.planned { color: #2f5a2c; font-weight: 700 }
.cut_off, .no_time { color: #a53a22 }
