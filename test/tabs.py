#!/usr/bin/env -S python3 -B
"""Tabs that save at the same moment. One that's loading hears of the others' saves late."""
import time

from chromium import Chromium, eventually, expect, serve
from samples import PROVED_MONDAY, store_in_old_week, store_night

NIGHTS = ["Monday", "Tuesday", "Wednesday", "Thursday", "Friday", "Saturday"]
SATURDAY_12 = (
    "Grill 3 A, Noodles 4 A, Boba 6 A, Popcorn 2 A, Ices 8 A, Arcade 9 A, Goldfish 7 A, Karaoke 5 A"
)


def link(site, night):
    return f"{site}/?night={night.lower()}&market=12"


def expect_at_12(tab, night):
    eventually(tab.market, f"{night} Market 12", within=30)


def links_opened_together_are_all_followed(site, new_tab, nights, gap):
    tabs = {night: new_tab() for night in nights}
    for night, tab in tabs.items():
        tab.start_loading(link(site, night))
        time.sleep(gap)
    for night, tab in tabs.items():
        expect_at_12(tab, night)

    later = new_tab().visit(site)
    for night, tab in tabs.items():
        later.go_to(night)
        expect_at_12(later, night)
        expect_at_12(tab, night)
    expect(tabs["Saturday"].street(), SATURDAY_12)


def a_win_outlasts_a_loading_link(site, new_tab, store, gap):
    first, second = new_tab().visit(site), new_tab()
    store(first, PROVED_MONDAY)
    first.reload()
    first.press("button", "Open the market")
    second.start_loading(link(site, "Saturday"))
    time.sleep(gap)
    first.press("button", "Open up")

    expect_at_12(second, "Saturday")
    time.sleep(0.3)
    for _ in range(2):
        expect(first.texts(".score"), ["A perfect night! 3 of 3 lanterns."])
        expect_at_12(second, "Saturday")
        for tab in [first, second]:
            expect(tab.listed("Monday"), "Monday, 3 of 3 lanterns, seal of 5")
            tab.reload()


with serve() as site, Chromium() as chromium:
    for nights, gap in [(["Saturday", "Wednesday"], gap) for gap in [0, 0.05, 0.1]] + [(NIGHTS, 0)]:
        with chromium.fresh() as new_tab:
            links_opened_together_are_all_followed(site, new_tab, nights, gap)

    for store in [store_night, store_in_old_week]:
        for gap in [0.05, 0.1, 0.15]:
            with chromium.fresh() as new_tab:
                a_win_outlasts_a_loading_link(site, new_tab, store, gap)
