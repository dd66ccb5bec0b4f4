.asking { max-width: none; margin-block: 0.75rem; }
.controls:not(:empty) { margin-top: 0.75rem; padding: 0.75rem; border-radius: var(--radius); background: var(--paper); }

@media print {
  .controls { display: none; }
}
