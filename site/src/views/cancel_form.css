.saved-record { flex-basis: 100%; padding-inline-start: 1.5rem; }
