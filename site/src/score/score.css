.panel { gap: 2px; padding-block: 10px 4px; }

.playback { min-width: 7.5em; }

@media (width < 520px) {
  .row { --gap: 4px; }
  .row > :global(button) { padding-inline: 0.6em; }
  .row > :global(button svg) { display: none; }
  .playback { min-width: 5.7em; }
}
