.cover { display: grid; place-content: center; justify-items: center; gap: 1.1rem; padding: 2rem 1.25rem; text-align: center }
h1 { margin: 0; font-size: clamp(2.3rem, 4.6vw, 4rem); font-weight: 400; line-height: 1 }
p { max-width: 28rem; margin: 0; font-size: 1.1rem; text-wrap: balance }
.motto { color: #8a5a1c; font-size: 1.35rem; font-style: italic }
.aside { color: var(--faded); font-size: 1rem }
form { display: flex; flex-flow: row wrap; align-items: end; justify-content: center; gap: 0.6rem; margin-bottom: 1.5rem; text-align: start }
form button { align-self: end }
.keepers { display: flex; gap: 0.25rem; --cameo-size: min(3.2rem, 10vw) }
.egg { width: 6rem }
.egg g { transform-origin: 0 48px; animation: stir 3.5s ease-in-out infinite }

@keyframes stir {
  0%, 70%, 100% { rotate: 0deg }
  77%, 91% { rotate: -6deg }
  84% { rotate: 6deg }
}
