.room-strip { display: flex; align-items: center; gap: 0.5rem; margin-bottom: 0.75rem; }
.room-strip :global([role="tablist"]) { min-width: 0; gap: 0.5rem; padding: 2px; overflow-x: auto; border: 0; box-shadow: none; }
.room-strip :global([role="tab"]) { flex: none; height: auto; margin: 0; padding: 0.45rem 0.8rem; border: 1px solid var(--border); border-radius: var(--radius); background: var(--background); color: var(--foreground); box-shadow: none; }
.room-strip :global([role="tab"][aria-selected="true"]) { border-color: var(--primary); background: var(--primary); color: var(--primary-foreground); }
.room { display: grid; text-align: start; }
.room small { color: inherit; font-weight: 400; opacity: 0.85; }

@media (min-width: 48rem) {
  .room-strip :global([role="tablist"]) { flex-wrap: wrap; }
}

@media (max-width: 639px) {
  .room small { display: none; }
}
