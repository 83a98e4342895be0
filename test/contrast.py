#!/usr/bin/env -S python3 -B
"""What the notebook shows when the browser forces its own colors, judged from its pixels."""
import base64

from chromium import Chromium, eventually, expect, serve

# For each lamp of a row, the share of its pixels that stand out from the page.
INK = """async (picture, row) => {
  const bitmap = await createImageBitmap(new Blob([Uint8Array.from(picture)]))
  const pen = new OffscreenCanvas(bitmap.width, bitmap.height).getContext("2d")
  pen.drawImage(bitmap, 0, 0)
  const greens = (...box) => pen.getImageData(...box).data.filter((_, at) => at % 4 == 1)
  const paper = greens(0, 0, 1, 1)[0]
  return [...document.querySelectorAll(`[aria-label^="Trial ${row}:"] .lamp`)].map(lamp => {
    const { x, y, width, height } = lamp.getBoundingClientRect()
    const pixels = greens(x, y, width, height)
    return pixels.filter(green => Math.abs(green - paper) > 100).length / pixels.length
  })
}"""


def seen_in_row(tab, row):
    """A stall that was off is blank, one that stayed lit is drawn, and a dark one is filled in."""
    picture = list(base64.b64decode(tab.call("Page.captureScreenshot")["data"]))
    shares = tab.run(f"({INK})({picture}, {row})")
    looks = ["off" if it < 0.03 else "lit" if it < 0.35 else "dark" if it > 0.65 else it for it in shares]
    return dict(zip(tab.texts(".stall .name"), looks))


def try_out(tab, stalls):
    for name in set(tab.texts(".stall:not(.is-off) .name")) ^ set(stalls):
        tab.press(".stall", name)
    tab.press("button", "Power on")


def open_wednesday(site, tab, theme, width):
    features = {"forced-colors": "active", "prefers-color-scheme": theme}
    tab.call("Emulation.setEmulatedMedia", features=[{"name": k, "value": v} for k, v in features.items()])
    tab.call("Emulation.setDeviceMetricsOverride", width=width, height=1400, deviceScaleFactor=1, mobile=False)
    tab.visit(f"{site}/?night=wednesday&market=1")
    eventually(tab.market, "Wednesday Market 1")
    try_out(tab, ["Goldfish", "Grill", "Boba", "Karaoke"])
    try_out(tab, ["Goldfish", "Boba"])


FIRST_TRIAL = {
    "Goldfish": "dark",
    "Boba": "dark",
    "Karaoke": "dark",
    "Grill": "lit",
    "Ices": "off",
    "Noodles": "off",
}

with serve() as site, Chromium() as chromium:
    with chromium.fresh() as new_tab:
        tab = new_tab()
        open_wednesday(site, tab, "light", 1366)
        expect(seen_in_row(tab, 1), FIRST_TRIAL)
