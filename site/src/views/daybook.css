.daybook { max-height: 100%; --background: var(--cloth); --card: var(--cloth); --border: #ffffff22; --muted: #35594a; --accent: #35594a }
