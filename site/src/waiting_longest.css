.line { display: flex; justify-content: space-between; gap: 1rem }
.wait { min-width: 0.4rem; height: 0.4rem; margin-top: 0.35rem; border-radius: 1rem; background: oklch(70% 0.11 var(--hue)) }
.to-waiting { display: flex; align-items: center; gap: 0.4rem; justify-self: end; margin-block: -1rem }
