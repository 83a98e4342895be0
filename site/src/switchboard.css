.switchboard {
  display: grid;
  grid-template-columns: 1fr auto auto;
  align-items: center;
  gap: 4px 20px;
  padding: 0 24px 4px;
  background: linear-gradient(var(--night), #15113a);
}

/* There's room for the longest news, so that the stalls don't move under the pointer. */
.news { display: grid; align-content: center; gap: 2px; min-height: 72px; line-height: 1.2 }
.headline { font-family: var(--font-heading); font-size: 1.2rem }
.blackout { color: var(--alarm) }
.next-step { color: var(--haze); font-size: .875rem }

.spares { display: grid; gap: 3px; color: var(--haze); font-size: .8rem }
.low { color: var(--alarm) }
.tray { display: flex; gap: 3px }
.fuse { width: 10px; height: 27px; transition: opacity .8s, translate .8s }
.glass { fill: #bfe3ff33; stroke: #bfe3ff88 }
.filament { fill: none; stroke: var(--amber); stroke-width: 1.4 }
.cap { fill: #d5d2e6 }
.spent { opacity: .3; translate: 0 3px }
.spent .glass { fill: black }

.lever { height: 46px; padding-inline: 20px; font-size: 1rem }
.lever:enabled { box-shadow: 0 0 24px #ffb52e77 }

@media (min-width: 1280px) and (max-height: 760px) {
  .switchboard { padding-bottom: 0 }
  .news { min-height: 66px }
}

@media (max-width: 1180px) {
  .switchboard { grid-template-columns: 1fr auto; column-gap: 8px }
  .news { grid-column: 1 / -1 }
}

@media (max-width: 640px) {
  .switchboard { padding-inline: 14px }
  .news { min-height: 92px }
  .headline { font-size: 1.05rem }
  .tray { gap: 2px }
  .fuse { width: 2.2vw }
  .lever { padding-inline: 14px }
}
