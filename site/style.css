@import "stet/look";

@palette { color: #8a63e8 }

:root {
  --radius: 10px;
  --font-heading: "Iowan Old Style", "Palatino Linotype", Georgia, "DejaVu Serif", serif;
  --night: #0d0b26;
  --moonlight: #f3ecff;
  --haze: #b9b0d9;
  --amber: #ffc247;
  --alarm: #ff8577;
  --safe: #7be8b0;
}

body, .market { background: var(--night); color: var(--moonlight) }

/* The look's grays are tinted to match the sky. */
.market { --popover: #1c1740; --card: #1c1740; --muted: #241e50; --secondary: #322a68; --accent: #40377f }

p, h1, h2, h3 { margin: 0 }

button.primary { background: var(--amber); color: #2b1700; font-weight: 700 }

/* The strip under a diagram. */
.toolbar {
  position: sticky;
  bottom: 0;
  z-index: 5;
  border-radius: 10px 10px 0 0;
  background: #170f15;
  display: flex;
  flex-wrap: wrap;
  align-items: center;
  justify-content: end;
  gap: 4px 6px;
  margin-top: auto;
  padding: 8px;
}

/* A control that gets the focus is scrolled clear of the strip, even when that has wrapped. */
.diagram :is(button, input) { scroll-margin-bottom: 8rem }

.toolbar .caption { flex: 1 1 340px; color: #cdb9b9; font-size: .875rem; line-height: 1.3 }
.toolbar h2 { color: var(--moonlight); font-size: 1rem }

/* Each trade has a hue, wherever it's drawn. */
.trade-noodles { --hue: 4 }
.trade-grill { --hue: 26 }
.trade-popcorn { --hue: 46 }
.trade-tea { --hue: 135 }
.trade-ices { --hue: 180 }
.trade-fish { --hue: 212 }
.trade-arcade { --hue: 266 }
.trade-karaoke { --hue: 322 }

/* A wire has the color of the outlet that it's plugged into. */
.outlet-generator { --cord: #ffc247 }
.outlet-a { --cord: #56d8ef }
.outlet-b { --cord: #ff8cc6 }
.outlet-c { --cord: #a0e562 }
.outlet-d { --cord: #b9a1ff }

@media (min-width: 1280px) and (max-height: 760px) {
  .toolbar { padding-block: 4px }
  @media (pointer: coarse) { .toolbar { padding-block: 2px } }
}

@media (max-width: 640px) {
  .toolbar { position: static; padding-top: 4px; background: none }
  .toolbar .caption { order: 1 }
}

@media (prefers-reduced-motion: reduce) {
  *, ::before, ::after { animation: none !important; transition: none !important }
}
