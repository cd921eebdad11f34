.panel { gap: 2px; padding-block: 10px 4px; }

.playback { min-width: 7.5em; }

.finish[aria-pressed="true"] {
  border-color: var(--partner);
  background: var(--partner);
  color: var(--night);
}

/* Where the buttons leave it little room, it takes two short lines beside them, so that the score still fits a laptop. */
.tally { flex: 1 1 11rem; line-height: 1.1; text-align: end; }

@media (width < 640px) {
  .tally { line-height: 1.35; text-align: start; }
  .row { --gap: 4px; flex: 1 0 100%; }
  .row > :global(button) { flex: auto; padding-inline: 0.25em; }
  .row > :global(button svg) { display: none; }
  .playback { min-width: 5em; }
}
