#!/usr/bin/env -S python3 -B
"""An address that has a name and a password opens as it does without them."""
import base64

from chromium import Chromium, Files, eventually, expect, serve

FRIDAY_9 = "Noodles 4 A, Grill 8 A, Goldfish 9 A, Karaoke 7 A, Arcade 3 A, Boba 2 A, Ices 5 A"


def copied_link(tab):
    tab.run("navigator.clipboard.writeText = async text => { window.copied = text }")
    tab.press(".nights")
    tab.press("[role=menuitem]", "Copy a link")
    eventually(lambda: tab.run("'copied' in window"), True)
    return tab.run("copied")


def a_link_is_followed(site, tab):
    tab.start_loading(site.replace("//", "//user:password@") + "/?night=friday&market=9")
    eventually(tab.market, "Friday Market 9", within=30)
    expect(tab.street(), FRIDAY_9)
    expect(copied_link(tab), f"{site}/?night=friday&market=9")


class Locked(Files):
    def do_GET(self):
        if self.headers["Authorization"] == "Basic " + base64.b64encode(b"user:password").decode():
            return super().do_GET()
        self.send_response(401)
        self.send_header("WWW-Authenticate", "Basic")
        self.end_headers()


def opened(chromium, address, market):
    """The page's text and address, its copied link, and how many steps it adds for Back."""
    with chromium.fresh() as new_tab:
        tab = new_tab()

        # A new tab's blank page only counts as a step if it loads in time, so count from another.
        tab.start_loading("data:text/html,<h1>Before</h1>")
        eventually(lambda: tab.texts("h1"), ["Before"])
        before = tab.run("history.length")

        tab.start_loading(address)
        eventually(tab.market, market, within=30)
        steps = tab.run("history.length") - before
        return tab.texts("main"), tab.run("document.URL"), copied_link(tab), steps


ENDINGS = {
    "/": "Monday Market 1",
    "/#top": "Monday Market 1",
    "/?from=a@b": "Monday Market 1",
    "/?night=friday&market=9#top": "Friday Market 9",
    "/?night=friday&market=9&a=\\ %ff\"#\\": "Friday Market 9",
}

with serve() as site, serve(Locked) as locked, Chromium() as chromium:
    for either in [site, locked]:
        with chromium.fresh() as new_tab:
            a_link_is_followed(either, new_tab())

    for ending, market in ENDINGS.items():
        plain = opened(chromium, site + ending, market)
        for name in ["user:password", "user", ":p%40ss"]:
            expect(opened(chromium, site.replace("//", f"//{name}@") + ending, market), plain)
