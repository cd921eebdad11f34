.backing { fill: transparent; }
.plaque { fill: #171634; }
.course { stroke: #ffffff17; }

text { fill: var(--faint); font-size: 13px; }
.caption { fill: var(--ink); font: italic 15px var(--font-heading); }
.label.broken { fill: var(--alarm); font-weight: 700; }

.count text { text-anchor: middle; }
.numeral { fill: var(--partner); font: 56px var(--font-heading); }
.broken .numeral { fill: var(--alarm); }

.column { cursor: pointer; outline: none; }
.column rect { fill: transparent; stroke-width: 1.5; }
.column:hover rect { fill: #ffffff14; }
.legal rect { fill: #5fdccb1c; stroke: var(--partner); }
.chosen:not(.legal) rect { stroke: var(--alarm); }
.column:is(:focus-visible, [aria-pressed="true"]) rect { stroke: #fff; stroke-width: 2.5; }

.cross { stroke: #c993c4; stroke-width: 2; stroke-linecap: round; }
.chosen .cross { stroke: var(--alarm); stroke-width: 3.5; }
