@import "stet/look";

@palette { color: #7c6fe0 }

:root {
  --font-heading: "Iowan Old Style", "Palatino Linotype", Palatino, Georgia, "Liberation Serif", serif;
  --radius: 10px;

  --night: #12112b;
  --panel: #1c1b3d;
  --edge: #34325f;
  --ink: #f1ecdf;
  --faint: #aaa7cf;
  --paper: #fbf5e6;
  --paper-ink: #25213f;

  /* Each voice keeps its color wherever it's drawn, and red always means a broken rule. */
  --player: #ffc15e;
  --partner: #5fdccb;
  --alarm: #ff8279;
}

/* The page is always dark, and these tint the look’s own controls to match. */
.page.dark {
  --background: var(--night);
  --card: var(--panel);
  --popover: var(--panel);
  --muted: #2a2955;
  --secondary: #2a2955;
  --accent: #34325f;
  --border: var(--edge);
  --muted-foreground: var(--faint);
}

html, body {
  background: var(--night);
  color: var(--ink);
}

@media (prefers-reduced-motion: reduce) {
  *, *::before, *::after {
    animation: none !important;
    transition: none !important;
  }
}

.panel {
  display: grid;
  grid-template-columns: minmax(0, 1fr);
  gap: 8px;
  padding: 12px 14px;
  border: 1px solid var(--edge);
  border-radius: 14px;
  background: var(--panel);
}

.panel > header {
  display: flex;
  flex-wrap: wrap;
  align-items: center;
  justify-content: space-between;
  gap: 4px 8px;
}

.panel h2 { margin: 0; font: 700 1.2rem / 1.3 var(--font-heading); }
.panel p { margin: 0; }

.note {
  color: var(--faint);
  font-size: 0.82rem;
  line-height: 1.35;
}
