.keeper {
  pointer-events: none;
  transition: transform 0.16s ease-out;
}

.facing { scale: var(--figure-size, 1); }
.facing.left { transform: scaleX(-1); }

.cantus { --coat: var(--player); --trim: #b9701b; }
.contra { --coat: var(--partner); --trim: #1b8579; }

path { stroke-linecap: round; stroke-linejoin: round; }
.coat { fill: var(--coat); }
.trim { fill: none; stroke: var(--trim); stroke-width: 2; }
.sleeve { fill: none; stroke: var(--trim); stroke-width: 4.5; }
.feet { stroke: #0e0d24; stroke-width: 4; }
.face { fill: #fdebd3; }
.cheek { fill: #ffb3a0; }
.ink { fill: #25213f; }
.whiskers { fill: none; stroke: #25213f; stroke-width: 1.7; }
.iron { stroke: #1a1836; stroke-width: 2; }
.key { fill: none; stroke: #fff6d8; stroke-width: 1.6; }
.flame { fill: #fff6d8; }
.glow { fill: #ffe2a0; opacity: 0.16; }
.sweat { fill: #bfe6ff; }

.mouth {
  transform: scaleY(0.3);
  transform-box: fill-box;
  transform-origin: center;
}

.song { fill: var(--ink); font-size: 18px; opacity: 0; }

.singing { animation: hop 0.2s ease-out; }
.singing .mouth { animation: sing 0.7s ease-in; }
.singing .song { animation: drift 0.9s ease-out; }

.cornered { animation: shudder 0.09s 4; }
.cornered .face { fill: #ffc4b5; }
.cornered .hat { transform: translate(12px, -7px) rotate(-14deg); }

@keyframes hop { 45% { transform: translateY(-10px); } }
@keyframes sing { 0%, 60% { transform: scaleY(1); } }
@keyframes shudder { 25% { transform: translateX(-2px); } 75% { transform: translateX(2px); } }

@keyframes drift {
  from { opacity: 0.9; }
  to { transform: translate(10px, -26px); }
}
