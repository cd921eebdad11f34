/* It hangs in the empty sky over the low steps, and is sized with the drawing so as to stay clear of them. */
.bubble {
  position: absolute;
  top: 1.6cqw;
  left: 1.6cqw;
  width: 44cqw;
  padding: 0.75em 1em;
  border-radius: 0.9em;
  background: var(--paper);
  box-shadow: 0 0.5em 1.5em #0005;
  color: var(--paper-ink);
  font-size: 1.5cqw;
  line-height: 1.35;
}

p { margin: 0; }

.headline {
  margin-bottom: 0.2em;
  color: #0b5f57;
  font: 700 1.35em / 1.2 var(--font-heading);
}

.measure {
  margin-top: 0.4em;
  color: #605b7d;
  font-size: 0.86em;
}

.cornered { background: #ffe9e3; }
.cornered .headline { color: #ab251c; }
