.invoice { grid-template-columns: auto 9rem; justify-content: end; }

.invoice-row {
  display: flex;
  flex-wrap: wrap-reverse;
  gap: 0.25rem 1.25rem;
  align-items: center;
  justify-content: end;
}

.invoice-refusal { display: block; margin: 0; padding: 0.25rem 0.5rem; text-align: end; overflow-wrap: anywhere; }
