.to-do { display: grid; grid-template-columns: minmax(0, 1.7fr) minmax(0, 1fr); align-items: start; gap: 1rem; }
ol:empty { display: none; }
li > div { overflow-wrap: anywhere; }
li small { white-space: normal; }
.risk { gap: 0.4rem 1rem; padding-block: 0.8rem; }
.stake { display: grid; flex: none; min-width: 7rem; }
.stake b { font: 600 1.25rem var(--font-heading); }
.stake small { color: var(--muted-foreground); }
.reminder { display: flex; align-items: center; gap: 0.5rem; max-width: none; margin: -0.3rem 0 0.9rem; color: var(--attention-text); }
.calm { color: var(--primary-text); }
.reminder button { flex: none; }

@media (max-width: 60rem) {
  .to-do { grid-template-columns: minmax(0, 1fr); }
}

@media (max-width: 36rem) {
  .risk { flex-wrap: wrap; justify-content: space-between; }
  .risk > div { order: -1; flex-basis: 100%; }
}
