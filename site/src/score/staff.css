svg { display: block; overflow: visible; }

.rule, .ledger { stroke: #57539a; shape-rendering: crispEdges; }
.ledger { stroke: var(--faint); }
.clef { fill: none; stroke: var(--faint); stroke-width: 2; stroke-linecap: round; }
.bar { fill: var(--faint); }
.dots { stroke: var(--faint); stroke-width: 4; stroke-linecap: round; }

.player { color: var(--player); }
.partner { color: var(--partner); }
.improvised { color: var(--partner); opacity: 0.35; }
.cornered .partner { color: var(--alarm); }

.path { stroke: currentColor; stroke-opacity: 0.5; stroke-width: 2; }

ellipse {
  fill: currentColor;
  rotate: -20deg;
  transform-box: fill-box;
  transform-origin: center;
}

text { text-anchor: middle; }
.flat { fill: currentColor; font-size: 16px; }
.figure { fill: var(--faint); font: 600 14px var(--font-heading); }
.cornered .figure { fill: var(--alarm); }
