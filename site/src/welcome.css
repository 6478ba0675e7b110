.welcome {
  display: grid;
  grid-template-columns: repeat(auto-fit, minmax(min(22rem, 100%), 1fr));
  align-content: center;
  align-items: center;
  gap: 2rem 4rem;
  max-width: 68rem;
  min-height: 100dvh;
  margin-inline: auto;
  padding: 1.5rem;
}

.pitch { display: grid; gap: 1rem }
.pitch > * { margin: 0 }
h1 { font-size: clamp(2.2rem, 6vw, 4rem); line-height: 1.05 }
.lead { font-size: 1.15rem }
.example { display: flex; gap: 2px; height: 4rem; overflow: hidden; border-radius: 0.7rem }

.example span {
  display: flex;
  align-items: center;
  justify-content: center;
  gap: 0.3rem;
  background: var(--room-tint);
  color: var(--room-ink);
  font-weight: 600;
  white-space: nowrap;
}
