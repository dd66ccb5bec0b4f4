.summary { display: grid; }
dl { display: grid; grid-template-columns: repeat(4, 1fr); gap: 0.75rem 1.5rem; margin: 0; }
dt { display: flex; align-items: center; gap: 0.45rem; color: var(--foreground); font-weight: 550; }
dt::before { content: ""; flex: none; width: 0.7rem; height: 0.7rem; border-radius: 3px; background: var(--paint); }
dd.muted { min-height: 2lh; }
dd { margin: 0; font-size: 0.82rem; }
.figure { font: 600 1.9rem/1.3 var(--font-heading); font-variant-numeric: lining-nums; overflow-wrap: anywhere; }
.first .figure { color: var(--primary-text); }
.so-far { display: flex; flex-wrap: wrap; gap: 0 1.5rem; max-width: none; margin: 0.6rem 0 0; }

@media screen and (max-width: 48rem) {
  dl { margin-bottom: 0.75rem; grid-template-columns: 1fr 1fr; column-gap: 0.5rem; }
  dt { font-size: 0.78rem; }
  .figure { font-size: 1.3rem; }
  dd.muted { display: none; }
}
