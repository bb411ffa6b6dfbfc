@import "stet/look";

@palette { color: #14706b; gray: warm }

:root {
  --font-heading: "Iowan Old Style", Charter, "Palatino Linotype", Cambria, "Liberation Serif", serif;
  --gutter: max(1rem, (100% - 70rem) / 2);
  --band: #103c3b;
  --band-text: #fbf8f1;
  --band-muted: #b9d6d1;
  --band-accent: #f6cd7c;
  --interpreting: light-dark(#17756f, #5fb8ad);
  --captioning: light-dark(#6558b3, #a79ee6);
  --canceled: light-dark(#c2403c, #ee8580);
}

h2 { font: 600 1.5rem / 1.25 var(--font-heading); }

.band {
  padding-inline: var(--gutter);
  background: var(--band);
  color: var(--band-text);
}

.top-row {
  display: flex;
  gap: 0.5rem;
  align-items: center;
  justify-content: space-between;
  min-height: 3.5rem;
}

.product {
  display: flex;
  gap: 0.5rem;
  align-items: center;
  margin: 0;
  font-weight: 600;
}

.row-buttons { display: inline-flex; }
.row-buttons button { margin-inline: 0; }

.tools { display: flex; flex: none; }
.tools > button { color: var(--band-text); }
.tools > button:is(:hover, [aria-expanded="true"]) { background: #ffffff24; }
.tools > :focus-visible, .band [role="tab"]:focus-visible { outline-color: var(--band-accent); }

.band [role="tablist"] { gap: 0.125rem; border: 0; box-shadow: none; }

.band [role="tab"] {
  margin: 0;
  padding: 0.625rem 1rem;
  border: 0;
  border-radius: 0.5rem 0.5rem 0 0;
  box-shadow: none;
  color: var(--band-muted);
}

.band [role="tab"]:hover { color: var(--band-text); }
.band [role="tab"][aria-selected="true"] { background: var(--background); color: var(--foreground); }

main { padding: 1.75rem var(--gutter) 4rem; }

main > .flow {
  display: flex;
  flex-direction: column;
  gap: 2.25rem;
  max-width: none;
  margin: 0;
  padding: 0;
}

main > .flow > section { gap: 1rem; padding-top: 0; border-top: 0; }

.columns { gap: 2rem 3.5rem; }
.columns > * { flex: 1 1 21rem; }
.columns > .wide { flex: 3 1 40rem; }

dialog.roomy { width: 42rem; max-width: calc(100vw - 1.5rem); }

.pair, .trio {
  display: grid;
  grid-template-columns: repeat(auto-fill, minmax(min(100%, var(--least, 14rem)), 1fr));
  gap: 0.75rem 1rem;
  align-items: start;
}

.trio { --least: 10rem; }
.field { display: grid; gap: 0.25rem; }
.whole-row { grid-column: 1 / -1; }
.weekdays { display: flex; flex-flow: row wrap; gap: 0.5rem 1.25rem; }
.weekdays .field-error { flex-basis: 100%; }

.saved-record { flex-basis: 100%; padding-inline-start: 1.5rem; }

.swatch {
  display: inline-block;
  width: 0.75rem;
  height: 0.75rem;
  margin-inline-end: 0.375rem;
  border-radius: 3px;
  vertical-align: -1px;
}

.two-lines { display: grid; justify-items: start; overflow-wrap: anywhere; }
.two-lines small { color: var(--muted-foreground); font-weight: 400; }
tr:has(.unbilled) { --row-background: var(--muted); }

/* "Evening and weekend" is much wider than its amounts, and paper has no room to spare. */
.dates th { white-space: normal; }

dialog.widest { width: 48rem; }
dialog .alert { max-width: none; }
.dropped-walks { display: grid; gap: 0.25rem; overflow-wrap: anywhere; }
.terms-grid { --least: 18rem; gap: 1.25rem 2.5rem; }
.terms-grid fieldset { gap: 0.375rem; }
.terms-grid legend { font-weight: 600; }

.measure {
  display: grid;
  grid-template-columns: 1fr 7.5rem;
  gap: 0.75rem;
  align-items: center;
}

.measure > span { grid-column: auto; }
.measure input, .short input { min-width: 0; text-align: end; }
.input.short { width: 7.5rem; }

.terms { display: grid; grid-template-columns: auto 1fr; gap: 0.625rem 1rem; margin: 0; }
.terms dt { font-size: inherit; color: var(--muted-foreground); }
.terms dd { margin: 0; }

.legend {
  display: flex;
  flex-wrap: wrap;
  gap: 0.25rem 1.25rem;
  max-width: none;
  color: var(--muted-foreground);
  font-size: 0.8125rem;
}

.invoice { grid-template-columns: auto 9rem; justify-content: end; }

.invoice-row {
  display: flex;
  flex-wrap: wrap-reverse;
  gap: 0.25rem 1.25rem;
  align-items: center;
  justify-content: end;
}

.invoice-refusal { display: block; margin: 0; padding: 0.25rem 0.5rem; text-align: end; overflow-wrap: anywhere; }

@media screen {
  main > .flow > .print-only { display: none; }

  /* Only the fields scroll, so the buttons stay in view. The padding is for focus rings. */
  .long-form[open], .long-form form { display: flex; flex-direction: column; min-height: 0; }
  .long-form .fields { --gap: 1.25rem; margin: -0.5rem; padding: 0.5rem; overflow-y: auto; scroll-padding: 2.5rem; }
  .long-form footer { padding-top: 1rem; border-top: 1px solid var(--border); }

  /* The last change's toast would cover them. */
  .long-form .toasts { --toasts-inset: 1rem 1rem auto auto; }
}

@media print {
  :root {
    --background: #fff;
    --gutter: 0.75rem;
    --font-size: 12px;
    --band: none;
    --band-text: #000;
    --band-muted: #444;
    --band-accent: #000;
    print-color-adjust: exact;
  }

  .screen-only { display: none !important; }
  .print-only { break-inside: avoid; }
  .stats { grid-template-columns: repeat(4, 1fr); }
  .terms { margin-bottom: 1rem; }
  td .link { color: inherit; text-decoration: none; }
  main { padding-block: 0; }
}
