.day-sheet { width: 32rem; max-width: 100vw; }
.spread { display: flex; gap: 1rem; justify-content: space-between; overflow-wrap: anywhere; }
.amount { flex: none; font-variant-numeric: tabular-nums; }

article { display: block; padding-top: 1rem; border-top: 1px solid var(--border); }
h3 { margin: 0; font-size: 1rem; }
h4 { margin: 0.625rem 0 0.125rem; font-size: inherit; font-weight: 400; }

dl {
  display: block;
  margin: 0;
  padding-inline-start: 0.75rem;
  border-inline-start: 2px solid var(--border);
}

dt, dd { margin: 0; color: var(--muted-foreground); font-size: inherit; }
.remark { margin: 0.5rem 0 0; font-size: 0.8125rem; }
