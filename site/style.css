@import "stet/look";

@palette { color: #7c6fe0 }

:root {
  --font-heading: "Iowan Old Style", "Palatino Linotype", Palatino, Georgia, "Liberation Serif", serif;
  --radius: 10px;

  --night: #12112b;
  --panel: #1c1b3d;
  --edge: #34325f;
  --ink: #f1ecdf;
  --faint: #aaa7cf;
  --paper: #fbf5e6;
  --paper-ink: #25213f;

  /* Each voice keeps its color wherever it's drawn, and red always means a broken rule. */
  --player: #ffc15e;
  --partner: #5fdccb;
  --alarm: #ff8279;
}

html, body {
  background: var(--night);
  color: var(--ink);
}

@media (prefers-reduced-motion: reduce) {
  *, *::before, *::after {
    animation: none !important;
    transition: none !important;
  }
}
