#!/usr/bin/env -S python3 -B
"""An address that has a name and a password opens as it does without them."""
from chromium import Chromium, eventually, expect, serve

FRIDAY_9 = "Noodles 4 A, Grill 8 A, Goldfish 9 A, Karaoke 7 A, Arcade 3 A, Boba 2 A, Ices 5 A"


def copied_link(tab):
    tab.run("navigator.clipboard.writeText = async text => { window.copied = text }")
    tab.press(".nights")
    tab.press("[role=menuitem]", "Copy a link")
    eventually(lambda: tab.run("'copied' in window"), True)
    return tab.run("copied")


def a_link_is_followed(site, tab):
    tab.start_loading(site.replace("//", "//user:password@") + "/?night=friday&market=9")
    eventually(tab.market, "Friday Market 9", within=30)
    expect(tab.street(), FRIDAY_9)
    expect(copied_link(tab), f"{site}/?night=friday&market=9")


with serve() as site, Chromium() as chromium, chromium.fresh() as new_tab:
    a_link_is_followed(site, new_tab())
