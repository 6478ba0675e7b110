.cost { margin-top: 0.3rem; padding-inline-start: 0.5rem; border-inline-start: 2px solid var(--border); color: var(--foreground) }
.cost.paid { border-color: currentcolor; color: var(--primary-text); font-weight: 600 }
.unpin { background: color-mix(in oklab, var(--primary) 16%, transparent); color: var(--primary-text) }
button { flex: none }
