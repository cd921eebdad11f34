.panel { gap: 2px; padding-block: 10px 4px; }

.playback { min-width: 7.5em; }

.finish[aria-pressed="true"] {
  border-color: var(--partner);
  background: var(--partner);
  color: var(--night);
}

@media (width < 640px) {
  .row { --gap: 4px; flex: 1 0 100%; }
  .row > :global(button) { flex: auto; padding-inline: 0.25em; }
  .row > :global(button svg) { display: none; }
  .playback { min-width: 5em; }
}
