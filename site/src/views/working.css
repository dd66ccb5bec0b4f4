dl { display: block; margin: 0; }
dl > div { display: grid; grid-template-columns: 12.5rem 1fr minmax(6.5rem, auto); align-items: center; gap: 0.2rem 0.75rem; padding-block: 0.4rem; }
dt { color: inherit; font: inherit; }
dd { margin: 0; }
dd.bar { height: 1rem; border-radius: 0; background: none; }
dd.bar :global(span) { min-width: 2px; border-radius: 2px; box-shadow: none; }
dd.bar :global(.cost) { --paint: var(--track); }
dd.bar :global(.gap) { --paint: transparent; }
dd.bar :global(.cut) { --paint: #c0694b; }
.number { text-align: end; }
.total { margin-top: 0.4rem; padding-top: 0.7rem; border-top: 1px solid var(--foreground); font-weight: 700; }

ul { display: grid; grid-template-columns: repeat(auto-fill, minmax(min(20rem, 100%), 1fr)); gap: 1.25rem 2rem; margin: 0; padding: 0; list-style: none; }
li { display: grid; align-content: start; gap: 0.35rem; margin: 0; }
small { justify-self: start; }

@media (max-width: 36rem) {
  dl > div { grid-template-columns: 1fr auto; }
  dd.bar { order: 1; grid-column: 1 / -1; height: 0.5rem; }
}
