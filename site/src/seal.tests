// Winning the electrician's seal on the page, and keeping it.
import test_tabs { BrowserTab, css }
import ./player {
  check_drawing, draw_monday, load_game, move_plug, open_muted, open_with, set_fuse, try_out,
}
import ./samples { after_trials }

with test_tabs

fn outcome(tab: BrowserTab) -> Text { tab.texts(css(".score, .proof > :last-child")).join(" ") }

fn sealed(spares: Int) -> Text {
  "A perfect night! 3 of 3 lanterns. Proved! You win the electrician's seal, with {spares} spares left."
}

// Four trials prove the real wiring, and leave five spares.
fn proved_monday() -> BrowserTab {
  tab = open_muted()
  load_game(tab, :monday, after_trials(:monday, [15, 10, 12, 7]))
  tab
}

test "a lucky guess wins three lanterns, and no seal" {
  tab = open_muted()
  load_game(tab, :monday, after_trials(:monday, [15, 10, 12]))
  open_with(tab, ["Ices", "Popcorn"])
  expect outcome(tab)
    == "A perfect night! 3 of 3 lanterns. Not proved by your notebook, so there's no seal."
  expect tab.count(css(".proof .seal")) == 0
}

test "a proved drawing wins no seal with two lanterns" {
  tab = proved_monday()
  open_with(tab, ["Ices"])
  expect outcome(tab)
    == "A good night. 2 of 3 lanterns. Proved, but the seal takes three lanterns too."
  expect tab.count(css(".proof .seal")) == 0
}

test "a proved drawing with three lanterns wins the seal, even with another rating than the real one" {
  tab = proved_monday()
  set_fuse(tab, "Cord A", "8")
  open_with(tab, ["Ices", "Popcorn"])
  expect outcome(tab) == sealed(5) and tab.count(css(".proof .seal", text: "5")) == 1
  tab.reload()
  expect outcome(tab) == sealed(5)
}

test "Auntie's tip counts as a trial, and Check needn't be pressed" {
  tab = open_muted()
  tab.click("Ask Auntie")
  try_out(tab, ["Ices", "Arcade"])
  try_out(tab, ["Popcorn", "Arcade"])
  try_out(tab, ["Noodles", "Ices", "Popcorn"])
  draw_monday(tab)
  open_with(tab, ["Ices", "Popcorn"])
  expect outcome(tab) == sealed(4)
}

test "Tuesday is proved without finding its second cord's rating, and wins a seal of 0" {
  set_time_limit(120s)
  tab = open_muted()
  tab.click("Monday: choose a night")
  tab.click("Tuesday, 0 of 3 lanterns")
  for lineup in [
    "Arcade Karaoke Popcorn",
    "Karaoke Grill",
    "Arcade Boba Grill",
    "Arcade Boba Popcorn",
    "Karaoke Boba",
    "Arcade Karaoke Boba",
    "Karaoke Boba Popcorn",
  ] {
    try_out(tab, lineup.words().list())
  }

  set_fuse(tab, "Generator", "14")
  tab.click("Add a cord")
  for stall in ["Arcade", "Karaoke", "Boba"] { move_plug(tab, stall, "Cord A") }
  expect tab.is_visible("Your drawing fits 7 of 7 trials.")
  expect tab.texts(css(".range")) == ["fits 13 to 14", "fits 10 to 11"]
  expect check_drawing(tab) == "Not proved yet. Try Arcade, Popcorn and Grill."

  try_out(tab, ["Popcorn", "Grill"])
  expect check_drawing(tab) == "Doesn't fit. Your drawing is wrong about trial 8."
  tab.click("Add a cord")
  for stall in ["Popcorn", "Grill"] { move_plug(tab, stall, "Cord B") }
  set_fuse(tab, "Cord B", "7")
  expect tab.texts(css(".outlet-b .range")) == ["fits 7 to 11"]
  expect check_drawing(tab).starts_with("Proved.")

  // These flips go through lineups that have Popcorn and Grill, which always blow.
  for key in ["1", "2", "1", "3", "1", "2"] {
    tab.press_in("Check my drawing", key)
    tab.click("Power on")
  }

  expect tab.texts(css(".spares-left")) == ["0 spare fuses"]
  expect check_drawing(tab).starts_with("Proved.")
  open_with(tab, ["Karaoke", "Grill"])
  expect outcome(tab) == sealed(0)
}
