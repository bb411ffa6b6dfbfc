@import "stet/look";

@palette { color: #14706b; gray: warm }

:root {
  --font-heading: "Iowan Old Style", Charter, "Palatino Linotype", Cambria, "Liberation Serif", serif;
  --gutter: max(1rem, (100% - 70rem) / 2);
  --band: #103c3b;
  --band-text: #fbf8f1;
  --band-muted: #b9d6d1;
  --band-accent: #f6cd7c;
  --interpreting: light-dark(#17756f, #5fb8ad);
  --captioning: light-dark(#6558b3, #a79ee6);
  --canceled: light-dark(#c2403c, #ee8580);
}

h2 { font: 600 1.5rem / 1.25 var(--font-heading); }

.band {
  padding-inline: var(--gutter);
  background: var(--band);
  color: var(--band-text);
}

.top-row {
  display: flex;
  gap: 0.5rem;
  align-items: center;
  justify-content: space-between;
  min-height: 3.5rem;
}

.product {
  display: flex;
  gap: 0.5rem;
  align-items: center;
  margin: 0;
  font-weight: 600;
}

main.flow {
  max-width: none;
  padding: 1.75rem var(--gutter) 4rem;
}

.swatch {
  display: inline-block;
  width: 0.75rem;
  height: 0.75rem;
  margin-inline-end: 0.375rem;
  border-radius: 3px;
  vertical-align: -1px;
}

.two-lines { display: grid; justify-items: start; overflow-wrap: anywhere; }
.two-lines small { color: var(--muted-foreground); font-weight: 400; }
tr:has(.unbilled) { --row-background: var(--muted); }
