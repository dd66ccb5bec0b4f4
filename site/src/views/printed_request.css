.facts { gap: 0.25rem 1.5rem; margin-block: 0.75rem; }
.asking { max-width: none; margin-block: 0.75rem; }
.controls:not(:empty) { margin-top: 0.75rem; padding: 0.75rem; border-radius: var(--radius); background: var(--paper); }

@media screen {
  .printed-request :global(table) { table-layout: auto; }
  .printed-request { width: 58rem; max-width: calc(100vw - 1.5rem); }
}

@media print {
  button, .controls { display: none; }
}
