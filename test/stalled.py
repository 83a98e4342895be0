#!/usr/bin/env -S python3 -B
"""Nothing on the page waits for the connection, once it has loaded."""
import threading
import time

from chromium import Chromium, Files, eventually, expect, serve
from samples import PROVED_MONDAY, store_in_old_week

SUGGESTION = "Not proved yet. Try Noodles, Ices, Popcorn and Arcade."


class Connection(Files):
    """Spoils the reply to all but the page and its own script, until it's mended."""

    fault, mended, spoiled = None, None, 0

    def do_GET(self):
        if self.path == "/" or "/main-" in self.path or self.mended.is_set():
            return super().do_GET()
        Connection.spoiled += self.path.endswith(".js")
        if self.fault == "gone":
            return
        if self.fault == "stalls halfway":
            self.wfile.write(b"HTTP/1.0 200 OK\r\nContent-Type: text/javascript\r\n\r\n//")
        self.mended.wait(30)
        if self.fault == "stalls":
            super().do_GET()


def expect_answer(tab, answer):
    tab.press("button", "Check my drawing")
    eventually(lambda: tab.texts(".answer"), [answer], within=5)


def check_answers_and_a_late_reply_changes_nothing(tab):
    tab.press("button", "Power on")
    expect_answer(tab, SUGGESTION)
    tab.press("button", "Power on")
    tab.press(".stall", "Arcade")
    Connection.mended.set()
    time.sleep(1)
    expect(tab.texts(".stall.is-off .name"), ["Arcade"])
    expect(tab.texts(".answer"), ["Does the notebook settle it? Checking is free."])
    expect_answer(tab, "Doesn't fit. Your drawing is wrong about trial 2.")


def check_answers_after_one_that_was_dropped(tab):
    tab.press("button", "Check my drawing")
    tab.press("button", "Power on")
    expect_answer(tab, SUGGESTION)


def a_seal_from_before_there_were_any_is_listed(tab):
    tab.go_to("Friday")
    store_in_old_week(tab, {**PROVED_MONDAY, "opened_with": {"bits": 6}, "best": 3})
    tab.reload()
    eventually(lambda: tab.listed("Monday"), "Monday, 3 of 3 lanterns, seal of 5", within=5)


with serve(Connection) as site, Chromium() as chromium:
    for fault in ["stalls", "stalls halfway", "gone"]:
        for scene in [
            a_seal_from_before_there_were_any_is_listed,
            check_answers_and_a_late_reply_changes_nothing,
            check_answers_after_one_that_was_dropped,
        ]:
            Connection.fault, Connection.mended, Connection.spoiled = fault, threading.Event(), 0
            with chromium.fresh() as new_tab:
                scene(new_tab().visit(site))
            assert Connection.spoiled > 0, "no script was asked for, so this tested nothing"
            Connection.mended.set()
