.ideas { display: flex; flex-wrap: wrap; gap: 0.35rem }
.ideas:empty { display: none }
.ideas button { flex: none; border-radius: 1rem; font-weight: 400 }

@media (width < 40rem) {
  .ideas { flex-wrap: nowrap; overflow-x: auto }
}
