.picker { display: flex; gap: 2px; align-items: center; max-width: 100%; }

.week {
  display: flex;
  flex: 0 1 auto;
  align-items: end;
  width: 1.125rem;
  min-width: 0;
  height: 2.25rem;
  padding: 0;
  background: none;
}

.week span {
  width: 100%;
  min-height: 3px;
  border-radius: 3px;
  background: color-mix(in srgb, var(--interpreting) 25%, transparent);
}

.week:hover span { background: color-mix(in srgb, var(--interpreting) 55%, transparent); }
.week[aria-pressed="true"] span { background: var(--interpreting); }
