.stage {
  container-type: inline-size;
  overflow: clip;
  border: 1px solid var(--edge);
  border-radius: 16px;
  background: linear-gradient(171deg, #1b1a4e 0%, #3b3187 28%, #8a4f96 52%, #e58a7f 68%);
}

/* In a short window the drawing shrinks, to leave room for the header, the keys and the score. Its frame doesn't, so that the score's width never depends on the window's height. At full size the drawing is 1000 by 470, and under 760px the bubble would move above it. */
@media (height >= 600px) {
  .stage {
    --spare-height: calc(100svh - 290px - 2 * var(--control-height));
    --drawing-width: max(764px, var(--spare-height) * 1000 / 470);

    padding-inline: max(0px, (100% - var(--drawing-width)) / 2);
  }
}

svg {
  display: block;
  width: 100%;
  overflow: visible;
  user-select: none;
}

.stone {
  fill: #1b1a3c;
  transition: fill 0.25s;
}

.stair { transition: transform 0.4s; }
.stair:nth-of-type(odd) .stone { fill: #201f46; }
.tread { fill: #8782cf; }

.stair text {
  fill: var(--faint);
  font-size: 13px;
  font-weight: 600;
  text-anchor: middle;
}

.playable { cursor: pointer; }
.playable:hover .tread { fill: var(--player); }

.stair.has-partner, .partner-door { --voice: var(--partner); }
.stair.has-player, .player-door { --voice: var(--player); }
.stair:is(.has-player, .has-partner) :is(.tread, text) { fill: var(--voice); }
.stair:is(.has-player, .has-partner) .stone { fill: color-mix(in srgb, var(--voice) 18%, #1b1a3c); }

.cramped { --door-size: 0.62; --figure-size: 0.9; }
.cramped .stair text { font-size: 11px; letter-spacing: -0.06em; }
