article {
  display: flex;
  flex-flow: row wrap;
  gap: 0.5rem 2rem;
  margin: 0;
  padding-block: 1rem;
  border-top: 1px solid var(--border);
}

h3 { flex: 0 0 7rem; margin: 0; }
.classes { flex: 1 1 20rem; }
.price { flex: 0 0 12rem; align-content: start; }
