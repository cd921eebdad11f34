.star { fill: #fff; opacity: 0.55; }
.moon { fill: #fdf3d0; }

.door { scale: var(--door-size, 1); }
.arch { fill: #1b1a3c; stroke: #57539a; stroke-width: 2; }
.light { fill: #fff6d8; }
.wood { fill: color-mix(in srgb, var(--voice) 52%, #1b1a3c); }
.planks { fill: none; stroke: #1b1a3c; stroke-opacity: 0.45; stroke-width: 1.5; }
.knob { fill: #fff6d8; }

.leaf {
  transform-origin: -23px 0;
  transition: transform 0.9s 0.3s;
}

.open .leaf { transform: scaleX(0.18); }
.open .light { filter: drop-shadow(0 0 14px #ffe9a8); }
