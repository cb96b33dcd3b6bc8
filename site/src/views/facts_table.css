/* The words wrap sooner than usual, which leaves room for the result beside the side panel. */
.facts :global(.wrap) { min-width: 6.5rem; }
