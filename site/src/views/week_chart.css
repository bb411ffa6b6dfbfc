.scroller { overflow-x: auto; }
.chart { min-width: 46rem; }

.day {
  display: grid;
  grid-template-columns: 6.5rem minmax(0, 1fr);
  border-bottom: 1px solid var(--border);
}

.date {
  position: sticky;
  left: 0;
  z-index: 1;
  align-content: center;
  background: var(--background);
}

.hours { display: flex; padding-bottom: 0.25rem; color: var(--muted-foreground); }
.hours small { flex: 1; overflow: hidden; font-size: 0.75rem; white-space: nowrap; }

.track {
  display: grid;
  grid-template-columns: 100%;
  gap: 0.5rem;
  align-content: center;
  min-height: 3.5rem;
  padding-block: 0.5rem;
  background-image: linear-gradient(to right, var(--border) 1px, transparent 1px);
}

/* All that's in a row shares one cell, and is moved along it by its margin. */
.layers { display: grid; grid-template-columns: 100%; }
.layers > * { grid-area: 1 / 1; }

.interpreting { --service: var(--interpreting); }
.captioning { --service: var(--captioning); }
.swatch { background: var(--service); }
.bar { border-radius: 0.3rem; }
.booking button { display: grid; grid-template-columns: 100%; gap: 2px; width: 100%; padding: 0; }
.booking button:hover { outline: 2px solid var(--service); outline-offset: 2px; }
.stay { background: color-mix(in srgb, var(--service) 35%, var(--background)); }
.paid { background: repeating-linear-gradient(135deg, #e5a435aa 0 2px, #e5a43530 2px 6px); }

.meeting {
  display: grid;
  align-content: center;
  height: 2.375rem;
  overflow: hidden;
  background: var(--service);
  color: light-dark(#fff, #10201f);
  font-size: 0.8125rem;
  font-weight: 600;
  text-align: start;
}

.meeting > * {
  padding-inline: 0.4rem;
  overflow: hidden;
  color: inherit;
  line-height: 1.2;
  text-overflow: ellipsis;
  white-space: nowrap;
}

.meeting small { font-size: 0.6875rem; font-weight: 400; }
.meeting[data-verdict] { background: var(--canceled); }

.meeting[data-verdict="in_time"] {
  border: 1px dashed;
  background: var(--background);
  color: var(--muted-foreground);
}

.holiday {
  max-width: none;
  margin: 0;
  padding: 0.55rem 0.75rem;
  border-radius: 0.3rem;
  background: var(--muted);
  color: var(--muted-foreground);
}
