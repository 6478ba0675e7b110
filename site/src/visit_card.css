.visit-card { display: grid; grid-template-columns: minmax(0, 1fr); gap: 1.1rem }
.top { display: flex; flex-wrap: wrap; align-items: center; justify-content: space-between; gap: 0.75rem }
.when { display: grid; gap: 0.2rem }
h2 { font-size: clamp(1.5rem, 4vw, 2rem) }
b { color: var(--foreground); white-space: nowrap }
