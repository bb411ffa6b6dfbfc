.terms { display: grid; grid-template-columns: auto 1fr; gap: 0.625rem 1rem; margin: 0; }
.terms dt { font-size: inherit; color: var(--muted-foreground); }
.terms dd { margin: 0; }

@media print {
  .terms { margin-bottom: 1rem; }
}
