.weekdays { display: flex; flex-flow: row wrap; gap: 0.5rem 1.25rem; }
.weekdays :global(.field-error) { flex-basis: 100%; }
.dropped-walks { display: grid; gap: 0.25rem; overflow-wrap: anywhere; }
