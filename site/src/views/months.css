.month { border-bottom: 1px solid var(--border); }

.heading {
  display: flex;
  gap: 0.75rem;
  align-items: center;
  width: 100%;
  padding: 0.625rem 0.5rem;
  text-align: start;
  break-after: avoid;
}

.heading:hover { background: var(--muted); }
.chevron { display: flex; color: var(--muted-foreground); }
[aria-expanded="true"] .chevron { rotate: 90deg; }
.title { flex: 0 1 14rem; }
.title strong { font-size: 1rem; }

.month-total {
  margin-inline-start: auto;
  font-size: 1.125rem;
  font-variant-numeric: tabular-nums;
}

.bars { position: relative; flex: none; width: 310px; height: 2rem; }

.bars span {
  position: absolute;
  bottom: 0;
  width: 8px;
  min-height: 2px;
  border-radius: 2px 2px 0 0;
  background: var(--interpreting);
}

.bars .idle { background: var(--border); }
.bars .changed { background: var(--canceled); }
.dates { padding-block: 0.25rem 1.5rem; }
