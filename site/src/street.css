.street {
  --pavement: 84px;
  --booth-width: clamp(100px, 15vh, 170px);
  position: relative;
  display: flex;
  padding: 40px var(--gutter) 0;
  background: linear-gradient(#15113a, #4a2560 60%, #7a3560);
}

.street::after {
  content: "";
  position: absolute;
  inset: auto 0 0;
  height: var(--pavement);
  background: linear-gradient(#2b2444, #1f1a33);
  border-block: 2px solid #463b66;
}

.stall {
  z-index: 1;
  flex: 1 1 0;
  min-width: 0;
  display: flex;
  flex-direction: column;
  align-items: center;
  gap: 3px;
  padding: 0 3px 8px;
  background: none;
  color: var(--moonlight);
  line-height: 1.2;
  cursor: pointer;
}

.picture { width: 100%; max-width: var(--booth-width); transition: translate .15s }
.stall:hover .picture { translate: 0 -3px }
.fresh .is-blown .picture { animation: surge .7s ease-out }

.name { font-weight: 700; font-size: .95rem }
.facts { display: flex; gap: 0 10px; align-items: center; font-size: .95rem }
.draw { color: var(--amber) }
.crowd { display: flex; gap: 3px; align-items: center; color: var(--haze) }

.rocker {
  display: flex;
  align-items: center;
  justify-content: space-between;
  width: 60px;
  padding: 3px 8px 3px 3px;
  border-radius: 20px;
  background: #100d20;
  color: var(--haze);
  font-size: 10px;
  font-weight: 700;
  text-transform: uppercase;
}

.rocker::before { content: ""; width: 14px; height: 14px; border-radius: 50%; background: currentColor }
[aria-checked="true"] .rocker { flex-direction: row-reverse; padding: 3px 3px 3px 8px; color: #24140a }
.is-ready .rocker { background: var(--moonlight) }
.is-lit .rocker { background: var(--amber) }
.is-blown .rocker { background: var(--alarm) }

@keyframes surge {
  from, 25% { filter: brightness(9) sepia(1) drop-shadow(0 0 22px #fff0b8) }
  30% { rotate: -2deg }
  45% { rotate: 2deg }
  60% { rotate: -1deg }
}

/* In a wide, short window, the street has the height that the diagram leaves, up to its usual one.
   The sky goes first, and then the booths shrink. A booth is 172 high for every 120 across. */
@media (min-width: 1280px) and (max-height: 900px) {
  .street {
    container: street / size;
    flex: 1000 0 160px;
    align-items: end;
    max-height: calc(30px + var(--booth-width) * 172 / 120 + var(--pavement));
    padding-top: 0;
  }

  .picture { max-width: min(var(--booth-width), (100cqh - var(--pavement)) * 120 / 172) }
}

/* In a shorter one, that can be so little that a stall's switch goes beside its figures. */
@media (min-width: 1280px) and (max-height: 760px) {
  .street { flex-basis: 104px }

  @container street (max-height: 160px) {
    .street::after, .stall { --pavement: 48px }
    .stall { display: grid; grid-template-columns: auto auto; place-items: center; justify-content: center; gap: 0 6px; padding: 0 0 6px }
    .picture, .name { grid-column: 1 / -1 }
    .facts { column-gap: 5px; white-space: nowrap }
    .rocker, [aria-checked="true"] .rocker { justify-content: center; width: 38px; padding: 3px 0 }
    .rocker::before { display: none }
  }
}

@media (max-width: 640px) {
  .street { --pavement: 86px }
  /* The sky and the booths make room for a second row of cords. */
  .over-chain { --booth-width: 44px; padding-top: 12px }
  .stall { padding-inline: 1px }
  .name { font-size: clamp(9px, 2.6vw, 14px) }
  .facts { flex-direction: column; font-size: .85rem }
  .rocker, [aria-checked="true"] .rocker { justify-content: center; width: 40px; padding: 3px 0 }
  .rocker::before { display: none }
}
