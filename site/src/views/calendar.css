.months {
  display: grid;
  grid-template-columns: repeat(auto-fill, minmax(14rem, 1fr));
  gap: 1.5rem 2.5rem;
  align-items: start;
  margin-top: 0.5rem;
}

.month-grid {
  display: grid;
  grid-template-columns: repeat(7, 1fr);
  gap: 3px;
  text-align: center;
}

h3 { grid-column: 1 / -1; margin: 0 0 0.25rem; text-align: start; }
.month-grid span { padding-block: 0.3rem; border-radius: 0.3rem; font-size: 0.8125rem; }
.class-day { background: color-mix(in srgb, var(--interpreting) 22%, transparent); }
.holiday { background: var(--band-accent); color: #412c02; }
