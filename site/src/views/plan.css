.plan { display: flex; flex-wrap: wrap; align-items: center; gap: 0.3rem; min-height: 2rem; outline: none }
button { border-color: #d9b44a; border-radius: 1rem; background: #fae7a8 }
p { margin: 0; color: var(--faded); font-size: 0.95rem; line-height: 1.05 }
.instructed { border-color: #9db4d6; background: #e3ecf8 }
small { color: #27406b; font-size: 0.85em; font-style: italic }

/* Chores come and go with each year, and more rows would move the button that stops the keeper. */
.hurried { flex-wrap: nowrap; height: 2rem; contain: inline-size; overflow: hidden }
.hurried button { flex: none }
