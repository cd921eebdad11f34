.sheet { display: flex; }
.sheet > :global(svg) { flex: none; }

.beats {
  display: flex;
  flex: 1;
  align-items: start;
  overflow: auto hidden;
  scrollbar-width: thin;
}

.beat { flex: none; padding: 0; border-radius: 8px; }
.beat:hover { background: #ffffff0d; }
.beat[aria-current="true"] { background: #ffffff1a; }
.undrawn { flex: none; }
.blank { flex: 1 0 36px; }
