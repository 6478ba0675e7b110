/* The stripes show through wherever time is spare. */
.time-bar {
  display: flex;
  height: 5.2rem;
  overflow: hidden;
  border-radius: 0.6rem;
  background: repeating-linear-gradient(135deg, var(--muted) 0 6px, var(--border) 6px 7px);
}

.stretch {
  container-type: inline-size;
  display: grid;
  flex: none;
  place-content: center;
  gap: 0.15rem;
  overflow: hidden;
  background: var(--room-tint);
  color: var(--room-ink);
  box-shadow: inset -2px 0 var(--card);
  line-height: 1.2;
  text-align: center;
  transition: opacity 150ms;
}

.stretch > * { font-size: 0.85rem }
.pinned { box-shadow: inset -2px 0 var(--card), inset 0 -4px var(--primary) }
.at-risk { opacity: 0.45; text-decoration: line-through }
.sign, .symbol { display: flex; justify-content: center }
.symbol { display: none }
.name { padding-inline: 0.4rem; max-height: 2.4em; overflow: hidden; font-weight: 600 }
.length { white-space: nowrap }

/* A stretch's font size is the width that its name needs, which gives each a threshold of its own. */
@container (width < 1em) {
  .name { display: none }
  .symbol { display: flex }
}

@container (width < 5rem) {
  .unit { display: none }
}

@container (width < 1.1rem) {
  .sign, .symbol, .length { display: none }
}

.time-scale {
  position: relative;
  display: flex;
  justify-content: space-between;
  margin-top: 0.4rem;
  color: var(--muted-foreground);
  font-size: 0.75rem;
}

.mark { position: absolute; translate: -50% }

.time-bar.thin { height: 0.9rem }
