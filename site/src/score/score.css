.panel { gap: 2px; padding-block: 10px 4px; }

.playback { min-width: 7.5em; }

@media (width < 480px) {
  .row { --gap: 3px; }
  .row > :global(button svg) { display: none; }
  .playback { min-width: 6em; }
}
