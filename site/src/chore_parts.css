.room-icon {
  display: grid;
  flex: none;
  place-items: center;
  width: 2.1rem;
  height: 2.1rem;
  border-radius: 0.6rem;
  background: var(--room-tint);
  color: var(--room-ink);
}

.lateness { color: var(--muted-foreground); white-space: nowrap }
.late { color: light-dark(#8a5200, #f0bd6b) }
.very-late { color: light-dark(#b3301c, #ff9d8c); font-weight: 600 }
