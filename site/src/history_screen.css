.report { display: grid; gap: 0.7rem; margin-block: 0.4rem }
h3 { font-size: 1.1rem }
h4 { margin: 0 0 -0.3rem; font-size: 0.8rem }
ul { display: flex; flex-wrap: wrap; gap: 0.35rem; margin: 0; padding: 0; list-style: none }

li {
  display: flex;
  align-items: center;
  gap: 0.3rem;
  margin: 0;
  padding: 0.15rem 0.65rem;
  border-radius: 1rem;
  background: var(--room-tint);
  color: var(--room-ink);
  font-size: 0.87rem;
}

li span { display: flex }
.were-skipped li { border: 1px dashed var(--muted-foreground); background: none; color: var(--foreground) }
.were-set-aside li { background: var(--muted); color: var(--foreground) }
.carried, .left-behind { flex: none; font-weight: 600 }
.carried { color: var(--primary-text) }
.left-behind { color: light-dark(#8a5200, #f0bd6b) }
