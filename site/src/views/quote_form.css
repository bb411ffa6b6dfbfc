dialog.widest { width: 48rem; }
.terms-grid { --least: 18rem; gap: 1.25rem 2.5rem; }
.terms-grid fieldset { gap: 0.375rem; }
.terms-grid legend { font-weight: 600; }

@media screen {
  /* Only the fields scroll, so the buttons stay in view. The padding is for focus rings. */
  .long-form[open], .long-form form { display: flex; flex-direction: column; min-height: 0; }
  .long-form .fields { --gap: 1.25rem; margin: -0.5rem; padding: 0.5rem; overflow-y: auto; scroll-padding: 2.5rem; }
  .long-form :global(footer) { padding-top: 1rem; border-top: 1px solid var(--border); }

  /* The last change's toast would cover them. */
  .long-form :global(.toasts) { --toasts-inset: 1rem 1rem auto auto; }
}
