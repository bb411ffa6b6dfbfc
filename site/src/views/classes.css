.row-buttons { display: inline-flex; }
.row-buttons :global(button) { margin-inline: 0; }
