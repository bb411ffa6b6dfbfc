:global(tr):has(.unbilled) { --row-background: var(--muted); }

@media print {
  .link { color: inherit; text-decoration: none; }
}
