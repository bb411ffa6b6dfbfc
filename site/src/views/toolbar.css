.top-row {
  display: flex;
  gap: 0.5rem;
  align-items: center;
  justify-content: space-between;
  min-height: 3.5rem;
}

.product {
  display: flex;
  gap: 0.5rem;
  align-items: center;
  margin: 0;
  font-weight: 600;
}

.tools { display: flex; flex: none; }
.tools > :global(button) { color: var(--band-text); }
.tools > :global(button):is(:hover, [aria-expanded="true"]) { background: #ffffff24; }
.tools > :global(:focus-visible) { outline-color: var(--band-accent); }
