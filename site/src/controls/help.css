.help { width: min(50rem, 100vw - 2rem); max-width: none; }
h2 { font: 700 1.4rem var(--font-heading); }

/* In one column they'd make Help scroll on a laptop. */
.shortcuts { display: block; columns: 18rem; column-gap: 2rem; }
.shortcuts > :global(*) { break-inside: avoid; }
