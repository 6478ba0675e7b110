/* The stripes show through wherever time is spare. */
.time-bar {
  display: flex;
  height: 4.8rem;
  overflow: hidden;
  border-radius: 0.6rem;
  background: repeating-linear-gradient(135deg, var(--muted) 0 6px, var(--border) 6px 7px);
}

.stretch {
  container-type: inline-size;
  display: grid;
  flex: none;
  place-content: center;
  gap: 0.15rem;
  overflow: hidden;
  background: var(--room-tint);
  color: var(--room-ink);
  box-shadow: inset -2px 0 var(--card);
  font-size: 0.85rem;
  line-height: 1.2;
  text-align: center;
  transition: opacity 150ms;
}

.pinned { box-shadow: inset -2px 0 var(--card), inset 0 -4px var(--primary) }
.at-risk { opacity: 0.45; text-decoration: line-through }
.sign { display: flex; justify-content: center }
.name { padding-inline: 0.4rem; max-height: 2.4em; overflow: hidden; font-weight: 600 }

@container (width < 5rem) {
  .name, .unit { display: none }
}

@container (width < 1.1rem) {
  .length { display: none }
}

.time-scale {
  position: relative;
  display: flex;
  justify-content: space-between;
  margin-top: 0.4rem;
  color: var(--muted-foreground);
  font-size: 0.75rem;
}

.mark { position: absolute; translate: -50% }

@media (width < 40rem) {
  .time-bar { height: 3rem }
  .name { display: none }
}

.time-bar.thin { height: 0.9rem }
