.help { width: min(50rem, 100vw - 2rem); max-width: none; }
h2 { font: 700 1.4rem var(--font-heading); }
