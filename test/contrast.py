#!/usr/bin/env -S python3 -B
"""What the notebook shows when the browser forces its own colors, judged from its pixels."""
import base64

from chromium import Chromium, eventually, expect, serve

# For each lamp of a row, the shares of the pixels inside its edge that are bright and dim.
SHADES = """async (picture, row) => {
  const bitmap = await createImageBitmap(new Blob([Uint8Array.from(picture)]))
  const pen = new OffscreenCanvas(bitmap.width, bitmap.height).getContext("2d")
  pen.drawImage(bitmap, 0, 0)
  return [...document.querySelectorAll(`[aria-label^="Trial ${row}:"] .lamp`)].map(lamp => {
    const { x, y, width, height } = lamp.getBoundingClientRect()
    const greens = pen.getImageData(x + 3, y + 3, width - 6, height - 6).data.filter((_, at) => at % 4 == 1)
    return [green => green > 155, green => green < 100].map(is => greens.filter(is).length / greens.length)
  })
}"""


def look(bright, dim):
    """A stall that was off is blank. The others have their sign, on a bright or a dark ground."""
    if min(bright, dim) < 0.02:
        return "off"
    return "lit" if bright > 1.5 * dim else "dark" if dim > 1.5 * bright else "unclear"


def seen_in_row(tab, row):
    picture = list(base64.b64decode(tab.call("Page.captureScreenshot")["data"]))
    looks = [look(*shares) for shares in tab.run(f"({SHADES})({picture}, {row})")]
    return dict(zip(tab.texts(".stall .name"), looks))


def try_out(tab, stalls):
    for name in set(tab.texts(".stall:not(.is-off) .name")) ^ set(stalls):
        tab.press(".stall", name)
    tab.press("button", "Power on")


def open_wednesday(site, tab, theme, width):
    features = {"forced-colors": "active", "prefers-color-scheme": theme}
    tab.call("Emulation.setEmulatedMedia", features=[{"name": k, "value": v} for k, v in features.items()])
    tab.call("Emulation.setDeviceMetricsOverride", width=width, height=1400, deviceScaleFactor=1, mobile=False)
    tab.visit(f"{site}/?night=wednesday&market=1")
    eventually(tab.market, "Wednesday Market 1")
    try_out(tab, ["Goldfish", "Grill", "Boba", "Karaoke"])
    try_out(tab, ["Goldfish", "Boba"])


FIRST_TRIAL = {
    "Goldfish": "dark",
    "Boba": "dark",
    "Karaoke": "dark",
    "Grill": "lit",
    "Ices": "off",
    "Noodles": "off",
}


def every_row_shows_what_the_street_does(tab):
    """Whether it's the current row or not."""
    names = tab.texts(".stall .name")
    for lineup in [["Ices", "Noodles", "Karaoke"], ["Ices", "Noodles", "Grill"], names]:
        try_out(tab, lineup)

    on_street = {}
    for row in range(1, 6):
        tab.press(f"[aria-label^='Trial {row}:']")
        on_street[row] = dict(zip(names, [word.lower() for word in tab.texts(".rocker")]))
        expect(seen_in_row(tab, row), on_street[row])
    try_out(tab, ["Boba"])
    for row, looks in on_street.items():
        expect(seen_in_row(tab, row), looks)


with serve() as site, Chromium() as chromium:
    for theme in ["light", "dark"]:
        for width in [1366, 360]:
            with chromium.fresh() as new_tab:
                tab = new_tab()
                open_wednesday(site, tab, theme, width)
                expect(seen_in_row(tab, 1), FIRST_TRIAL)
                every_row_shows_what_the_street_does(tab)
