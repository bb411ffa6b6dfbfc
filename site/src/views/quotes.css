.quotes {
  display: grid;
  grid-template-columns: repeat(auto-fill, minmax(min(100%, 26rem), 1fr));
  gap: 1.25rem;
}

.chosen { border-color: var(--interpreting); box-shadow: 0 0 0 1px var(--interpreting); }
h3 { margin: 0; font-size: 1.0625rem; overflow-wrap: anywhere; }
.cost, .extra { margin: 0; }
.cost strong { font: 600 2rem / 1.3 var(--font-heading); }
