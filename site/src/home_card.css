.home-card { position: relative; display: grid; grid-template-columns: minmax(0, 1fr); align-content: start; gap: 0.8rem; margin: 0 }
.home-card:hover { outline: 1px solid var(--primary) }
h3 { font-size: 1.35rem }
a { color: inherit; text-decoration: none }

/* The link covers the whole card. */
a::after { content: ""; position: absolute; inset: 0 }

.fact { display: flex; gap: 0.5rem; font-size: 0.9rem }
.fact :global(svg) { flex: none; margin-top: 0.15rem; color: var(--primary-text) }
