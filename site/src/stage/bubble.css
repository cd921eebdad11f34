.room { position: relative; }

/* It hangs in the empty sky over the low steps, and is sized with the drawing so as to stay clear of them. */
.bubble {
  --bubble: var(--paper);

  position: absolute;
  top: 1.6cqw;
  left: 1.6cqw;
  width: 44cqw;
  padding: 0.75em 1em;
  border-radius: 0.9em;
  outline: none;
  background: var(--bubble);
  box-shadow: 0 0.5em 1.5em #0005;
  color: var(--paper-ink);
  font-size: 1.5cqw;
  line-height: 1.35;
}

p { margin: 0; }

.headline {
  margin-bottom: 0.2em;
  color: #0b5f57;
  font: 700 1.35em / 1.2 var(--font-heading);
}

.measure {
  margin-top: 0.4em;
  color: #605b7d;
  font-size: 0.86em;
}

.cornered { --bubble: #ffe9e3; }
.cornered .headline { color: #ab251c; }

.tail {
  position: absolute;
  top: calc(100% - 1px);
  left: clamp(1em, var(--speaker) - 1.6cqw - 0.7em, 100% - 2.4em);
  border: 0.7em solid transparent;
  border-top-color: var(--bubble);
  transition: left 0.16s ease-out;
}

/* On a small stage it sits above the drawing. The room for it is fixed, so that the keys stay put under a finger, and a long speech hangs down over the sky. */
@container (width < 760px) {
  .room {
    height: 125px;
    margin: 1.6cqw 1.6cqw -9cqw;
  }

  .bubble {
    position: relative;
    inset: 0;
    width: auto;
    min-height: 100%;
    padding: 0.6em 0.8em;
    font-size: 13px;
    align-content: center;
  }

  .headline { font-size: 1.25em; }
}
