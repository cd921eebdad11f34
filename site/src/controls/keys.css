.keys {
  display: grid;
  grid-template-columns: repeat(10, minmax(0, 1fr));
  gap: 6px;
}

.key {
  display: grid;
  grid-template-columns: auto auto;
  place-content: center;
  place-items: center;
  gap: 4px 6px;
  padding: 8px 0 9px;
  border-radius: 6px 6px 12px 12px;
  background: var(--paper);
  box-shadow: inset 0 -4px #0002;
  color: var(--paper-ink);
  line-height: 1.2;
  touch-action: pan-y pinch-zoom;
  user-select: none;
  transition: background 0.12s, translate 0.08s;
}

/* A finger that slides sideways is only scrolling if the page can go that way. */
.zoomed .key { touch-action: manipulation; }

.key:hover { background: #fff; }

.key.sounding {
  background: var(--player);
  translate: 0 2px;
}

.name { font: 700 1.15rem / 1.1 var(--font-heading); }

.cap {
  min-width: 1.6em;
  border: 1px solid #25213f55;
  border-radius: 4px;
  font-size: 0.72rem;
  text-align: center;
}

.ways-out {
  grid-column: 1 / -1;
  padding: 1px 6px;
  border-radius: 1em;
  color: #4d4868;
  font-size: 0.72rem;
  white-space: nowrap;
}

.trap .ways-out {
  background: #b92b21;
  color: #fff;
  font-weight: 700;
}

.key[aria-disabled="true"] { opacity: 0.3; cursor: not-allowed; }
.key[aria-disabled="true"] .ways-out { visibility: hidden; }
.hinted { outline: 3px solid var(--partner); outline-offset: 2px; }

@media (width < 760px) {
  .keys { gap: 3px; }
  .key { grid-template-columns: auto; padding-block: 14px; }
  .name { font-size: 0.95rem; }
  .cap, .unit { display: none; }
  .ways-out { padding-inline: 2px; font-size: 0.68rem; }
}
