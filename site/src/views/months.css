.month { border-bottom: 1px solid var(--border); }

.heading {
  display: flex;
  gap: 0.75rem;
  align-items: center;
  width: 100%;
  padding: 0.625rem 0.5rem;
  text-align: start;
  break-after: avoid;
}

.heading:hover { background: var(--muted); }
.chevron { display: flex; color: var(--muted-foreground); }
[aria-expanded="true"] .chevron { rotate: 90deg; }
.title { flex: 0 1 14rem; }
.title strong { font-size: 1rem; }

.figures {
  display: flex;
  flex-wrap: wrap-reverse;
  gap: 0.125rem 1rem;
  align-items: center;
  justify-content: end;
  margin-inline-start: auto;
}

.month-total { font-size: 1.125rem; font-variant-numeric: tabular-nums; }

.bars { position: relative; flex: none; width: 310px; height: 2rem; }

.bars span {
  position: absolute;
  bottom: 0;
  width: 8px;
  min-height: 2px;
  border-radius: 2px 2px 0 0;
  background: var(--interpreting);
}

.bars .idle { background: var(--border); }
.bars .changed { background: var(--canceled); }
.dates { padding-block: 0.25rem 1.5rem; }

/* "Evening and weekend" is much wider than its amounts, and paper has no room to spare. */
.dates :global(th) { white-space: normal; }

@media print, (width < 60rem) {
  .bars { display: none; }
}
