dl { display: grid; grid-template-columns: repeat(4, minmax(0, 1fr)); gap: 0.75rem 1.5rem; margin: 0; }
dt { color: var(--foreground); font-weight: 550; }
dd { margin: 0; font-size: 0.82rem; }
.sum { font: 600 1.5rem/1.3 var(--font-heading); font-variant-numeric: lining-nums; overflow-wrap: anywhere; }
li > div { overflow-wrap: anywhere; }
li small { white-space: normal; }

@media (max-width: 48rem) {
  dl { grid-template-columns: repeat(2, minmax(0, 1fr)); column-gap: 0.75rem; }
  dt { font-size: 0.78rem; }
  .sum { font-size: 1.3rem; }
}
