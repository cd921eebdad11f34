.panel { gap: 2px; padding-block: 10px 4px; }

.playback { min-width: 7.5em; }

@media (width < 400px) {
  .row button :global(svg) { display: none; }
  .playback { min-width: 6em; }
}
