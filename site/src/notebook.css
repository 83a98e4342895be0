.notebook {
  --paper: #f8efdc;
  --border: #dccdb0;
  --muted-foreground: #6d5c48;
  flex: 1;
  display: flex;
  flex-direction: column;
  min-height: 190px;
  padding: 26px 10px 10px;
  border-radius: 6px 6px 14px 14px;
  background: radial-gradient(circle 4px, var(--night) 95%, transparent) 50% 2px / 22px 20px repeat-x, var(--paper);
  color: #33261c;
}

h2, .tally, .first-page { padding-inline: 8px }
h2 { font-size: 1.25rem }
.tally { margin-bottom: 6px; color: var(--muted-foreground); font-size: .875rem }
.first-page { margin-top: 8px; overflow: auto }
.first-page ol { display: grid; gap: 12px; margin: 16px 0 8px; padding-left: 22px }
.first-page li::marker, .first-page b { color: #a32f1c; font-weight: 700 }

/* A row that gets the focus is scrolled clear of the headings. */
.pages { position: relative; overflow: auto; scrollbar-width: thin; scroll-padding-top: 70px }
table { display: table; width: 100%; margin: 0; border-collapse: collapse }
th, td { padding: 1px 2px; border-bottom: 1px solid var(--border); font-size: 13px; text-align: center; vertical-align: middle }
th { position: sticky; top: 0; z-index: 1; height: 30px; background: var(--paper); font-size: 12px; white-space: nowrap }
th:nth-child(2) { text-align: left }
th button { display: inline; padding-block: 6px; white-space: nowrap }
[aria-sort="ascending"] button::after { content: "↑" }
[aria-sort="descending"] button::after { content: "↓" }
tr { position: relative }
.current { background: white; box-shadow: inset 3px 0 #e59a12 }

.turn { color: var(--muted-foreground) }
.tip { padding: 1px 4px; border-radius: 8px; background: #5d3a9b; color: white }
.blew { color: var(--muted-foreground) }
.blew.some { padding: 1px 6px; border-radius: 9px; background: #b9301b; color: white; font-weight: 700 }
.fit { display: flex; justify-content: center; color: #16733f; font-size: 17px }
.fit.wrong { color: #b9301b }

.lamps { position: static; display: flex; gap: 2px; width: 100%; padding: 4px 0; background: none }
/* The button reaches across its whole row. */
.lamps::after { content: ""; position: absolute; inset: 0 }
.lamp { display: grid; place-content: center; flex: 1; width: 20px; max-width: 30px; height: 26px; border-radius: 6px; background: #efe3ca }
.lamp :global(svg) { width: 16px; height: 16px }
.lamp.on { background: hsl(var(--hue) 90% 76%); color: hsl(var(--hue) 80% 16%) }
.lamp.out { background: #17112b; color: #cfc6ec }

@media (max-width: 980px) { .pages { max-height: 60vh } }

/* Forced colors take away backgrounds, which are all that tell the lamps apart. These are the
   theme's own two colors, with the brighter behind a stall that stayed lit. */
@media (forced-colors: active) {
  .lamp { --bright: Canvas; --dim: CanvasText; forced-color-adjust: none; border: 1px solid Canvas; background: Canvas }
  .lamp.on { border-color: CanvasText; background: var(--bright); color: var(--dim) }
  .lamp.out { background: var(--dim); color: var(--bright) }
  .lamps { border: 0 }
  .current { outline: 2px solid Highlight; outline-offset: -2px }
  .tip { border: 1px solid }
}

@media (forced-colors: active) and (prefers-color-scheme: dark) {
  .lamp { --bright: CanvasText; --dim: Canvas }
}
