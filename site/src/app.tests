import test_tabs { BrowserTab, css, open_tab }
import ./player {
  check_drawing, choose_night, market_shown, move_plug, open_with, outcome, plug_of, sealed,
  set_fuse, try_out,
}

with test_tabs

test "README.md's example wins Monday's first market, with the words that it shows" {
  set_time_limit(120s)
  tab = open_tab("/")
  expect market_shown(tab) == "Monday Market 1"
  for (lineup, news) in [
    ("Noodles Ices Popcorn Arcade", "Noodles, Popcorn and Arcade went dark, and 1 fuse blew."),
    ("Ices Arcade", "Everything held at 10 A."),
    ("Popcorn Arcade", "Everything held at 7 A."),
    ("Noodles Ices Popcorn", "Everything went dark, and 1 fuse blew."),
  ] {
    try_out(tab, lineup.words().list())
    expect tab.texts(css(".headline")) == [news]
  }

  tab.click("Add a cord")
  for stall in ["Noodles", "Popcorn", "Arcade"] { tab.drag(plug_of(stall), css(".box.outlet-a")) }
  set_fuse(tab, "Cord A", "7")
  set_fuse(tab, "Generator", "10")
  expect check_drawing(tab) == "Proved. Every possible wiring has these blackouts."
  open_with(tab, ["Ices", "Popcorn"])
  expect outcome(tab) == sealed(5)
}

// Saturday's first market, after a few trials and with its wiring drawn.
fn solved_saturday(width: Int) -> BrowserTab {
  tab = open_tab("/")
  tab.resize(width, 800)
  choose_night(tab, :saturday)
  try_out(tab, ["Ices", "Arcade", "Karaoke", "Goldfish", "Grill"])
  try_out(tab, ["Popcorn", "Ices", "Goldfish", "Grill"])
  try_out(tab, ["Popcorn", "Ices", "Karaoke", "Goldfish", "Grill"])
  for (cord, amps) in [("Cord A", "19"), ("Cord B", "11"), ("Cord C", "11"), ("Cord D", "12")] {
    tab.click("Add a cord")
    set_fuse(tab, cord, amps)
  }

  for owner in ["Cord B", "Cord C"] { move_plug(tab, owner, "Cord A") }
  for owner in ["Grill", "Boba", "Noodles"] { move_plug(tab, owner, "Cord B") }
  for owner in ["Popcorn", "Ices", "Arcade"] { move_plug(tab, owner, "Cord C") }
  for owner in ["Karaoke", "Goldfish"] { move_plug(tab, owner, "Cord D") }
  set_fuse(tab, "Generator", "24")
  tab
}

test "the largest market can be won, and fits a phone" {
  set_time_limit(120s)
  tab = solved_saturday(340)
  expect tab.texts(css(".blew")) == ["1", "0", "2"]
  expect tab.texts(css(".spares-left")) == ["13 spare fuses"]
  expect not tab.overflows_horizontally(css("html"))
  open_with(tab, ["Popcorn", "Boba", "Ices", "Karaoke"])
  expect tab.texts(css(".score")) == ["A perfect night! 3 of 3 lanterns."]
  expect not tab.overflows_horizontally(css("html"))
}

test "a small laptop shows the stalls, the generator and Add a cord all at once" {
  tab = open_tab("/")
  tab.resize(1366, 680)
  tab.click("Add a cord")
  generator = tab.bounding_box(css(".box.outlet-generator"))
  expect generator.y + generator.height <= tab.bounding_box(css(".toolbar")).y
  expect tab.bounding_box(css("h1")).y >= 0.0 and tab.bounding_box("Add a cord").y < 650.0
}

test "nothing that's pressed at random makes the page panic" {
  set_time_limit(120s)
  open_tab("/").run_random_steps(100)
}
