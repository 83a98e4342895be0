.booth {
  --canvas: hsl(var(--hue) 42% 38%);
  --pale: #857b9c;
  --front: hsl(var(--hue) 24% 21%);
  --inside: #2a2140;
  --neon: hsl(var(--hue) 40% 58%);
  --lamp: #632f45;
  display: block;
  width: 100%;
  overflow: visible;
}

.is-ready {
  --canvas: hsl(var(--hue) 55% 46%);
  --pale: #bfb2c2;
  --front: hsl(var(--hue) 38% 30%);
  --inside: #7d5a66;
  --neon: hsl(var(--hue) 85% 74%);
  --lamp: #a63f48;
}

.is-lit {
  --canvas: hsl(var(--hue) 82% 56%);
  --pale: #fff4dc;
  --front: hsl(var(--hue) 62% 45%);
  --inside: #ffd98a;
  --neon: hsl(var(--hue) 100% 82%);
  --lamp: #ff6a45;
  filter: drop-shadow(0 0 16px #ffab4099);
}

.is-blown {
  --canvas: #0b0917;
  --pale: #161228;
  --front: #0b0917;
  --inside: #020106;
  --neon: #4c4568;
  --lamp: #161228;
}

.booth * { transition: fill .25s, opacity .25s, scale .25s }
.frame { stroke: #1b1329; stroke-width: 4 }
.board { fill: #120e24; stroke: var(--neon); stroke-width: 1.5 }
.neon { color: var(--neon) }
.neon :global(svg) { width: 30px; height: 30px }
.is-lit :is(.neon, .board) { filter: drop-shadow(0 0 4px hsl(var(--hue) 100% 60%)) }
.inside { fill: var(--inside) }
.canvas { fill: var(--canvas) }
.pale { fill: var(--pale) }
.front, .shirt { fill: var(--front) }
.ledge { fill: color-mix(in srgb, var(--inside) 45%, #40241c) }
.paper-lamp { fill: var(--lamp) }

.shutter { fill: #453d66; stroke: #2c2647; transform-origin: 0 72px; scale: 1 0 }
.is-off .shutter { scale: 1 1 }

.spill { fill: #ffc66b; opacity: 0 }
.is-lit .spill { opacity: .5 }

.is-ready .keeper { opacity: .8 }
.is-blown .keeper { opacity: 0 }
.eyes { fill: #22121a; transform-origin: 60px 102px }
.is-blown .eyes { fill: white; scale: 1.9; animation: blink 3.2s calc(var(--hue) * 5ms) infinite }

.steam, .smoke { fill: none; stroke: white; stroke-linecap: round; opacity: 0 }
.is-lit .steam { stroke-width: 1.6; animation: drift 2.4s infinite }
.smoke { stroke: #a79fc2; stroke-width: 3; opacity: .5; animation: drift 2.8s infinite }

.visitor { fill: #1a1030; stroke: #ffcf87; stroke-width: .6; animation: arrive .4s backwards }

@keyframes blink { 0%, 92%, 100% { transform: none } 96% { transform: scaleY(.1) } }
@keyframes drift { from { opacity: 0; translate: 0 3px } 40% { opacity: .8 } to { opacity: 0; translate: 0 -6px } }
@keyframes arrive { from { opacity: 0; translate: 0 8px } }
