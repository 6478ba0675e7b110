/* The whole row is the target, since it's tapped with a gloved or wet finger. */
label { display: flex; flex: 1; align-items: center; gap: 0.75rem; min-width: 0; font: inherit; opacity: 1 }
input { flex: none; width: 1.6rem; height: 1.6rem; margin: 0 }
.done b { color: var(--muted-foreground); text-decoration: line-through }
