@import "stet/look";

/* The page's frame, and the classes that several views share. A single view's rules are beside it. */

@palette { color: #14706b; gray: warm }

:root {
  --font-heading: "Iowan Old Style", Charter, "Palatino Linotype", Cambria, "Liberation Serif", serif;
  --gutter: max(1rem, (100% - 70rem) / 2);
  --band: #103c3b;
  --band-text: #fbf8f1;
  --band-muted: #b9d6d1;
  --band-accent: #f6cd7c;
  --interpreting: light-dark(#17756f, #5fb8ad);
  --captioning: light-dark(#6558b3, #a79ee6);
  --canceled: light-dark(#c2403c, #ee8580);
}

h2 { font: 600 1.5rem / 1.25 var(--font-heading); }

.band {
  padding-inline: var(--gutter);
  background: var(--band);
  color: var(--band-text);
}

.band [role="tab"]:focus-visible { outline-color: var(--band-accent); }

.band [role="tablist"] { gap: 0.125rem; border: 0; box-shadow: none; }

.band [role="tab"] {
  margin: 0;
  padding: 0.625rem 1rem;
  border: 0;
  border-radius: 0.5rem 0.5rem 0 0;
  box-shadow: none;
  color: var(--band-muted);
}

.band [role="tab"]:hover { color: var(--band-text); }
.band [role="tab"][aria-selected="true"] { background: var(--background); color: var(--foreground); }

main { padding: 1.75rem var(--gutter) 4rem; }

main > .flow {
  display: flex;
  flex-direction: column;
  gap: 2.25rem;
  max-width: none;
  margin: 0;
  padding: 0;
}

main > .flow > section { gap: 1rem; padding-top: 0; border-top: 0; }

.columns { gap: 2rem 3.5rem; }
.columns > * { flex: 1 1 21rem; }
.columns > .wide { flex: 3 1 40rem; }

dialog.roomy { width: 42rem; max-width: calc(100vw - 1.5rem); }

.pair, .trio {
  display: grid;
  grid-template-columns: repeat(auto-fill, minmax(min(100%, var(--least, 14rem)), 1fr));
  gap: 0.75rem 1rem;
  align-items: start;
}

.trio { --least: 10rem; }
.field { display: grid; gap: 0.25rem; }
.whole-row { grid-column: 1 / -1; }

.swatch {
  display: inline-block;
  width: 0.75rem;
  height: 0.75rem;
  margin-inline-end: 0.375rem;
  border-radius: 3px;
  vertical-align: -1px;
}

.two-lines { display: grid; justify-items: start; overflow-wrap: anywhere; }
.two-lines small { color: var(--muted-foreground); font-weight: 400; }

dialog .alert { max-width: none; }

.measure {
  display: grid;
  grid-template-columns: 1fr 7.5rem;
  gap: 0.75rem;
  align-items: center;
}

.measure > span { grid-column: auto; }
.measure input { min-width: 0; text-align: end; }

.legend {
  display: flex;
  flex-wrap: wrap;
  gap: 0.25rem 1.25rem;
  max-width: none;
  color: var(--muted-foreground);
  font-size: 0.8125rem;
}

@media screen {
  main > .flow > .print-only { display: none; }
}

@media print {
  :root {
    --background: #fff;
    --gutter: 0.75rem;
    --font-size: 12px;
    --band: none;
    --band-text: #000;
    --band-muted: #444;
    --band-accent: #000;
    print-color-adjust: exact;
  }

  .screen-only { display: none !important; }
  .print-only { break-inside: avoid; }
  main { padding-block: 0; }
}
