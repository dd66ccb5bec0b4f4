.welcome { display: grid; grid-template-columns: 1.25fr 1fr; align-items: center; align-content: start; gap: 3.5rem; max-width: 68rem; margin-inline: auto; padding: 3.5rem 1.5rem; }
.pitch { display: grid; gap: 1.25rem; }
h2 { margin: 0; font-size: clamp(2.1rem, 5vw, 3.3rem); line-height: 1.1; }
p { margin: 0; font-size: 1.15rem; line-height: 1.55; }
button { min-height: 2.8rem; padding-inline: 1.25rem; font-size: 1rem; }
small { display: flex; align-items: center; gap: 0.4rem; }

ol { grid-column: 1 / -1; display: grid; grid-template-columns: repeat(auto-fit, minmax(14rem, 1fr)); gap: 2rem; padding: 0; list-style: none; counter-reset: step; }
li { margin: 0; padding-top: 1rem; border-top: 2px solid var(--border); color: var(--muted-foreground); counter-increment: step; }
h3 { margin-bottom: 0.4rem; color: var(--foreground); }
h3::before { content: counter(step) ". "; color: var(--primary-text); }

.house { display: grid; grid-template-columns: repeat(3, 1fr); gap: 6px; padding: 0 1.25rem 6px; border-bottom: 4px solid var(--primary); }
.roof { grid-column: 1 / -1; height: 6.5rem; margin-inline: -1.25rem; background: var(--primary); clip-path: polygon(0 100%, 50% 0, 72% 44%, 72% 14%, 80% 14%, 80% 60%, 100% 100%); }
.house > :not(.roof) { display: grid; place-content: center; justify-items: center; gap: 0.4rem; aspect-ratio: 1.15; border-radius: 4px; background: var(--background); color: var(--muted-foreground); font-size: 0.8rem; }
.house > .done { background: light-dark(#fbe3b4, #54401a); color: light-dark(#5f4009, #fbe3b4); }
.house :global(svg) { width: 2.2rem; height: 2.2rem; stroke-width: 1.4; }

@media (max-width: 48rem) {
  .welcome { grid-template-columns: 1fr; gap: 2rem; padding-block: 2rem; }
}
