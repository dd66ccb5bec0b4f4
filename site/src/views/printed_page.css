.facts { gap: 0.25rem 1.5rem; margin-block: 0.75rem; }

@media screen {
  .printed-page :global(table) { table-layout: auto; }
  .printed-page { width: 58rem; max-width: calc(100vw - 1.5rem); }
}

@media print {
  button { display: none; }
}
