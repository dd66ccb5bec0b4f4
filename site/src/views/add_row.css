form { display: grid; grid-template-columns: 3fr 1.8fr 0.9fr 0.9fr 1.3fr auto; align-items: end; gap: 0.6rem; max-width: none; }
label { min-width: 0; white-space: nowrap; }
form > button { align-self: end; }
label :global(input), select { width: 100%; min-width: 0; }

@media (max-width: 48rem) {
  form { grid-template-columns: 1fr 1fr 1.4fr; }
  .name, .category, form > button { grid-column: 1 / -1; width: 100%; }
}
