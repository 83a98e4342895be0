// Winning the electrician's seal on the page, and keeping it.
import json
import test_tabs { BrowserTab, css }
import ./player {
  check_drawing, choose_night, draw_monday, listed, market_shown, move_plug, open_muted, open_with,
  outcome, sealed, set_fuse, try_each, try_out,
}
import ./progress { Progress }
import ./samples { after_trials, monday_trials, proved_monday }
import ./seals { SavedSeal }
import ./stored { key_of, load, load_game }

with test_tabs

fn open_proved_monday() -> BrowserTab {
  tab = open_muted()
  load_game(tab, :monday, after_trials(:monday, monday_trials))
  tab
}

test "a lucky guess wins three lanterns, and no seal" {
  tab = open_muted()
  load_game(tab, :monday, after_trials(:monday, monday_trials[..3]))
  open_with(tab, ["Ices", "Popcorn"])
  expect outcome(tab)
    == "A perfect night! 3 of 3 lanterns. Not proved by your notebook, so there's no seal."
  expect tab.count(css(".proof .seal")) == 0
}

test "a proved drawing wins no seal with two lanterns" {
  tab = open_proved_monday()
  open_with(tab, ["Ices"])
  expect outcome(tab)
    == "A good night. 2 of 3 lanterns. Proved, but the seal takes three lanterns too."
  expect tab.count(css(".proof .seal")) == 0
}

test "a proved drawing with three lanterns wins the seal, even with another rating than the real one" {
  tab = open_proved_monday()
  set_fuse(tab, "Cord A", "8")
  open_with(tab, ["Ices", "Popcorn"])
  expect outcome(tab) == sealed(5) and tab.count(css(".proof .seal", text: "5")) == 1
  tab.reload()
  expect outcome(tab) == sealed(5)
}

test "Auntie's tip counts as a trial, and Check needn't be pressed" {
  tab = open_muted()
  tab.click("Ask Auntie")
  try_out(tab, ["Ices", "Arcade"])
  try_out(tab, ["Popcorn", "Arcade"])
  try_out(tab, ["Noodles", "Ices", "Popcorn"])
  draw_monday(tab)
  open_with(tab, ["Ices", "Popcorn"])
  expect outcome(tab) == sealed(4)
}

// A tip and four blackouts leave one spare.
fn won_with_one_spare() -> BrowserTab {
  tab = open_muted()
  tab.click("Ask Auntie")
  try_each(tab, [
    "Noodles Ices Popcorn Arcade",
    "Ices Arcade",
    "Popcorn Arcade",
    "Noodles Ices Popcorn",
    "Noodles Ices Arcade",
    "Ices Popcorn Arcade",
  ])

  draw_monday(tab)
  open_with(tab, ["Ices", "Popcorn"])
  tab
}

test "one spare left wins a seal of 1" {
  set_time_limit(120s)
  tab = won_with_one_spare()
  expect outcome(tab).ends_with(" Proved! You win the electrician's seal, with 1 spare left.")
  expect listed(tab, :monday) == "3 of 3 lanterns, seal of 1"
}

test "a game that's damaged starts afresh with its prizes, and is told of until the next move" {
  set_time_limit(120s)
  notice = "Part of the save couldn't be read. Monday starts afresh."
  tab = won_with_one_spare()
  tab.store(:local, key_of(:monday), "[")
  tab.reload()
  expect tab.is_visible(notice) and market_shown(tab) == "Monday Market 1"
  expect tab.count(css(".amps")) == 0 and tab.texts(css(".spares-left")) == ["7 spare fuses"]
  expect listed(tab, :monday) == "3 of 3 lanterns, seal of 1"

  tab.click("Got it")
  expect not tab.is_visible(notice)
  tab.reload()
  expect tab.is_visible(notice)
  tab.click("Arcade")
  tab.reload()
  expect not tab.is_visible(notice) and listed(tab, :monday) == "3 of 3 lanterns, seal of 1"
}

test "Tuesday is proved without finding its second cord's rating, and wins a seal of 0" {
  set_time_limit(120s)
  tab = open_muted()
  choose_night(tab, :tuesday)
  try_each(tab, [
    "Arcade Karaoke Popcorn",
    "Karaoke Grill",
    "Arcade Boba Grill",
    "Arcade Boba Popcorn",
    "Karaoke Boba",
    "Arcade Karaoke Boba",
    "Karaoke Boba Popcorn",
  ])

  set_fuse(tab, "Generator", "14")
  tab.click("Add a cord")
  for stall in ["Arcade", "Karaoke", "Boba"] { move_plug(tab, stall, "Cord A") }
  expect tab.is_visible("Your drawing fits 7 of 7 trials.")
  expect tab.texts(css(".range")) == ["fits 13 to 14", "fits 10 to 11"]
  expect check_drawing(tab) == "Not proved yet. Try Arcade, Popcorn and Grill."

  try_out(tab, ["Popcorn", "Grill"])
  expect check_drawing(tab) == "Doesn't fit. Your drawing is wrong about trial 8."
  tab.click("Add a cord")
  for stall in ["Popcorn", "Grill"] { move_plug(tab, stall, "Cord B") }
  set_fuse(tab, "Cord B", "7")
  expect tab.texts(css(".outlet-b .range")) == ["fits 7 to 11"]
  expect check_drawing(tab).starts_with("Proved.")

  // These flips go through lineups that have Popcorn and Grill, which always blow.
  for key in ["1", "2", "1", "3", "1", "2"] {
    tab.press_in("Check my drawing", key)
    tab.click("Power on")
  }

  expect tab.texts(css(".spares-left")) == ["0 spare fuses"]
  expect check_drawing(tab).starts_with("Proved.")
  open_with(tab, ["Karaoke", "Grill"])
  expect outcome(tab) == sealed(0)
  tab.reload()
  expect listed(tab, :tuesday) == "3 of 3 lanterns, seal of 0"
}

const seal_of_5 = "3 of 3 lanterns, seal of 5"

test "a seal outlasts a reload, a worse market and damage to another night, in both tabs" {
  (tab, other) = (open_proved_monday(), open_muted())
  expect listed(other, :monday) == "0 of 3 lanterns"
  open_with(tab, ["Ices", "Popcorn"])
  tab.reload()
  tab.click("Another Monday")
  open_with(tab, [tab.texts(css(".stall .name"))[0]])
  for either in [tab, other] { expect listed(either, :monday) == seal_of_5 }

  tab.store(:local, key_of(:friday), `{"night":"friday","mo`)
  tab.reload()
  tab.press("1")
  expect listed(other, :monday) == seal_of_5 and listed(other, :friday) == "0 of 3 lanterns"
}

test "a night keeps the higher of two seals" {
  (saved, kept) = each((0, 5), (4, 5), (6, 6), (7, 7))
  tab = open_muted()
  load(tab, Progress { ..proved_monday(), seal: SavedSeal { spares: saved }, best: 3 })
  expect listed(tab, :monday) == "3 of 3 lanterns, seal of {saved}"
  open_with(tab, ["Ices", "Popcorn"])
  expect outcome(tab) == sealed(5)
  tab.click("Another Monday")
  expect listed(tab, :monday) == "3 of 3 lanterns, seal of {kept}"
}

test "a saved seal that nobody could win counts as none, and costs the night nothing" {
  seal = each("8", "-1", "2.5", "1e99", `"x"`, "[]", "null")
  sound = json.encode(Progress { ..proved_monday(), seal: SavedSeal { spares: 7 }, best: 2 })
  tab = open_muted()
  tab.store(:local, key_of(:monday), sound.replace(`"seal":7`, `"seal":` + seal))
  tab.reload()
  expect listed(tab, :monday) == "2 of 3 lanterns" and tab.count(css(".amps")) == 4
  open_with(tab, ["Ices", "Popcorn"])
  expect listed(tab, :monday) == seal_of_5
}
