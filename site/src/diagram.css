.diagram { --box-width: 148px; --generator-width: 164px; position: relative; flex: 1 }
.wires { position: absolute; inset: 0; width: 100%; height: 100%; overflow: visible }

.cable path { fill: none; stroke-linecap: round; vector-effect: non-scaling-stroke; transition: d .3s, stroke .3s }
.shadow { stroke: #140c12; stroke-width: 9 }
.sheath { stroke: color-mix(in srgb, var(--cord) 55%, #24171d); stroke-width: 4.5 }
.current { stroke: transparent; stroke-width: 3; stroke-dasharray: 1 17 }
.live .sheath { stroke: var(--cord) }
.live .current { stroke: white; animation: flow .7s linear 12 }
.dead .sheath { stroke-dasharray: 5 10 }

.box {
  position: absolute;
  z-index: 1;
  display: grid;
  align-content: center;
  width: min(24%, var(--box-width));
  padding: 0 8px;
  border: 2px solid var(--cord);
  border-radius: 14px;
  background: color-mix(in srgb, var(--cord) 15%, #150e18);
  box-shadow: 0 4px 0 #0006;
  translate: -50%;
  transition: left .3s, top .3s, box-shadow .3s;
}

/* The generator has a vented engine on each side of its fuse. */
.box.outlet-generator { width: var(--generator-width); border-radius: 6px }
.box.outlet-generator::before, .box.outlet-generator::after {
  content: "";
  position: absolute;
  inset-block: 8px -2px;
  width: 36px;
  border: 6px solid #c98d24;
  background: repeating-linear-gradient(#3a2508 0 3px, #c98d24 3px 7px);
}
.box.outlet-generator::before { right: calc(100% + 2px); border-radius: 14px 0 0 4px }
.box.outlet-generator::after { left: calc(100% + 2px); border-radius: 0 14px 4px 0 }

.plate { display: flex; justify-content: center; align-items: center; gap: 6px; font-size: 13px; line-height: 15px; white-space: nowrap }
.title { color: var(--cord); font-weight: 700 }
.load { display: flex; align-items: center; gap: 2px; padding: 0 5px; border-radius: 9px; background: #120b14; font-size: 12px }
.blown { box-shadow: 0 0 22px #ff5a4699 }
.blown .load { background: var(--alarm); color: #2b0602; font-weight: 700 }
.rating { text-align: center; white-space: nowrap }

@keyframes flow { to { stroke-dashoffset: 18 } }

/* The page scrolls by whole pixels, which can leave the sticky toolbar a fraction too high. */
@media (min-width: 641px) { .diagram { margin-bottom: 1px } }

/* A fuse's range is under its name, unless there's room to have it beside its rating. */
@media (min-width: 1280px) {
  .diagram { --box-width: 196px; --generator-width: 196px }
  .box { gap: 2px 0; padding: 0 6px }
  .plate, .rating { grid-column: span 2 }
  .plate { line-height: 18px }
}

@media (max-width: 640px) {
  .box { padding: 0 2px }
  .load { position: absolute; top: -16px; left: -2px }
}
