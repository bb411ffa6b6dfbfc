.input.short { width: 7.5rem; }
.short input { min-width: 0; text-align: end; }
