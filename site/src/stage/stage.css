.stage {
  position: relative;
  container-type: inline-size;
  overflow: hidden;
  border: 1px solid var(--edge);
  border-radius: 16px;
  background: linear-gradient(165deg, #15143a 0%, #2a2461 45%, #6a3f7a 100%);
}

svg {
  display: block;
  width: 100%;
  user-select: none;
}

.stone {
  fill: #232149;
  transition: fill 0.25s;
}

.stair { transition: transform 0.4s; }
.stair:nth-of-type(odd) .stone { fill: #282652; }
.tread { fill: #6b67a8; }

.stair text {
  fill: var(--faint);
  font-size: 13px;
  font-weight: 600;
  text-anchor: middle;
}

.stair.has-partner { --voice: var(--partner); }
.stair.has-player { --voice: var(--player); }
.stair:is(.has-player, .has-partner) :is(.tread, text) { fill: var(--voice); }
.stair:is(.has-player, .has-partner) .stone { fill: color-mix(in srgb, var(--voice) 18%, #232149); }
