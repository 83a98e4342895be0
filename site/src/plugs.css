.plugs, .slack { position: absolute; inset: 0; width: 100%; height: 100%; overflow: visible; pointer-events: none }
.slack path { fill: none; stroke: white; stroke-width: 4; stroke-linecap: round; vector-effect: non-scaling-stroke }

.plug, .socket { position: absolute; display: grid; place-content: center; padding: 0; pointer-events: auto }

.plug {
  z-index: 3;
  width: 28px;
  height: 28px;
  min-height: 0;
  border: 2px solid #140c12;
  border-radius: 50%;
  background: var(--cord);
  color: #1b0f14;
  translate: -50% -3px;
  cursor: grab;
  touch-action: none;
  transition: left .3s, top .3s, scale .15s;
}

/* This makes a larger target for a finger. */
.plug::before { content: ""; position: absolute; inset: -2px -9px -14px }
/* Below a cord's plug, that would cover the next row's Remove button. */
.of-cord::before { bottom: -2px }
.plug :global(svg) { rotate: 180deg }
.plug:hover { scale: 1.15 }
.plug[aria-pressed="true"] { z-index: 4; background: white; box-shadow: 0 0 16px white; scale: 1.2; transition: none }

.socket {
  z-index: 2;
  width: min(24%, var(--box-width));
  border: 2px dashed white;
  border-radius: 14px;
  background: color-mix(in srgb, var(--cord) 35%, #150e18);
  box-shadow: 0 0 20px var(--cord);
  color: white;
  font-size: 14px;
  font-weight: 700;
  text-align: center;
  white-space: normal;
  translate: -50%;
}

.socket.outlet-generator { width: var(--generator-width); border-radius: 6px }
.socket:hover { background: var(--cord); color: #1b0f14 }
