.masthead {
  display: flex;
  flex-wrap: wrap;
  gap: 1rem 3rem;
  align-items: end;
  justify-content: space-between;
  padding-block: 0.25rem 1.25rem;
  overflow-wrap: anywhere;
}

h1, output {
  font: 600 clamp(1.9rem, 5vw, 2.75rem) / 1.15 var(--font-heading);
  font-variant-numeric: lining-nums;
}

output { color: var(--band-accent); }
p { margin: 0; color: var(--band-muted); }
hgroup, .grand-total { display: grid; gap: 0.25rem; }

@media (width > 44rem) {
  .grand-total { text-align: end; }
}
