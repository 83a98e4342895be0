#!/usr/bin/env -S python3 -B
"""A connection that stalls once the page has loaded."""
import threading
import time

from chromium import Chromium, Files, eventually, expect, serve

flowing = threading.Event()
held = []


class Stalling(Files):
    def do_GET(self):
        if not flowing.is_set():
            held.append(self.path)
        flowing.wait(30)
        super().do_GET()


def check_answers_and_a_late_reply_changes_nothing(site, tab):
    flowing.set()
    tab.visit(site).press("button", "Power on")
    flowing.clear()
    tab.press("button", "Check my drawing")
    answer = "Not proved yet. Try Noodles, Ices, Popcorn and Arcade."
    eventually(lambda: tab.texts(".answer"), [answer], within=5)
    assert any("worker" in path for path in held), "the worker's script wasn't held back"

    tab.press("button", "Power on")
    tab.press(".stall", "Arcade")
    flowing.set()
    time.sleep(2)
    expect(tab.texts(".stall.is-off .name"), ["Arcade"])
    expect(tab.texts(".answer"), ["Does the notebook settle it? Checking is free."])


with serve(Stalling) as site, Chromium() as chromium, chromium.fresh() as new_tab:
    check_answers_and_a_late_reply_changes_nothing(site, new_tab())
