.bar {
  display: flex;
  gap: 2px;
  height: 1.5rem;
  overflow: hidden;
  border-radius: 0.375rem;
}

.purposes {
  display: flex;
  flex-wrap: wrap;
  gap: 0.75rem 1.75rem;
  margin: 0;
}

.purposes > div { display: block; }
.purposes dt { color: var(--muted-foreground); font-size: 0.8125rem; }
.purposes dd { margin: 0 0 0 1.125rem; font-weight: 600; }
.purposes small { display: inline; font-weight: 400; }

.for-classes { background: #17756f; }
.for-second_person { background: #6dbdb2; }
.for-minimums { background: #e5a435; }
.for-waiting { background: #a5672b; }
.for-extra { background: #2f4f96; }
.for-preparation { background: #7f74c4; }
.for-travel { background: #8ea3b8; }
.for-late_fees { background: #cf4b47; }

@media (width < 30rem) {
  .purposes { display: grid; grid-template-columns: 1fr 1fr; column-gap: 0.5rem; }
}

@media print {
  .stats { grid-template-columns: repeat(4, 1fr); }
}
