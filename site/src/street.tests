import test_tabs { BrowserTab, css, open_tab }
import ./player { choose_night, move_plug, pick, try_all, try_out }
import ./progress { Progress }
import ./stored { load }

with test_tabs

test "each stall shows its draw and its crowd, and nothing can be tried unless one is on" {
  tab = open_tab("/")
  expect tab.texts(css(".stall .name")) == ["Noodles", "Ices", "Popcorn", "Arcade"]
  expect tab.texts(css(".stall .draw")) == ["2 A", "6 A", "3 A", "4 A"]
  expect tab.texts(css(".stall .crowd")) == ["2 visitors", "8 visitors", "5 visitors", "3 visitors"]
  expect tab.is_enabled("Power on")
  pick(tab, [])
  expect tab.is_disabled("Power on")
}

test "a lineup gives nothing away until the power is on" {
  tab = open_tab("/")
  pick(tab, ["Noodles", "Popcorn", "Arcade"])
  expect tab.texts(css(".rocker")) == ["on", "off", "on", "on"]
  expect tab.texts(css(".headline")) == ["3 stalls drawing 9 A. Will it hold?"]
}

// A drawing needs a cord before the page says what it predicts.
fn open_monday(number: u32) -> BrowserTab {
  tab = open_tab("/", browser: "market {number}")
  load(tab, Progress { night: :monday, number })
  tab.click("Add a cord")
  move_plug(tab, "Ices", "Cord A")
  tab
}

// All that the page shows, apart from the market's own number.
fn unnumbered(tab: BrowserTab, number: Int) -> Text {
  tab.screen().replace("Market {number}", "Market")
}

test "two markets that differ only in what's buried read the same, until a trial tells them apart" {
  set_time_limit(120s)

  // Ices and Karaoke share a cord with Boba in the first, and with Grill in the second.
  tabs = [open_monday(3639), open_monday(15986)]

  // These flips go through every lineup.
  for key in "1 2 1 3 1 2 1 4 1 2 1 3 1 2 1".words() {
    for tab in tabs { tab.press(key) }
    expect unnumbered(tabs[0], 3639) == unnumbered(tabs[1], 15986)
    for tab in tabs { tab.click("Open the market") }
    expect unnumbered(tabs[0], 3639) == unnumbered(tabs[1], 15986)
    for tab in tabs { tab.click("Not yet") }
  }

  expect tabs[0].texts(css(".rocker")) == ["off", "off", "off", "on"]
  for tab in tabs { try_out(tab, ["Boba", "Ices", "Karaoke"]) }
  expect tabs[0].texts(css(".headline")) == ["Everything went dark, and 1 fuse blew."]
  expect tabs[1].texts(css(".headline")) == ["Everything held at 10 A."]
}

test "a load that equals the rating holds, draws its crowd and costs nothing" {
  tab = open_tab("/")
  try_out(tab, ["Ices", "Arcade"])
  expect tab.texts(css(".rocker")) == ["off", "lit", "off", "lit"]
  expect tab.texts(css(".headline")) == ["Everything held at 10 A."]
  expect tab.count(css(".visitor")) == 11
  expect tab.texts(css(".spares-left")) == ["7 spare fuses"]
}

test "a blackout darkens the stalls on the cord, and is paid for once" {
  tab = open_tab("/")
  try_all(tab)
  expect tab.texts(css(".rocker")) == ["dark", "lit", "dark", "dark"]
  expect tab.texts(css(".headline")) == ["Noodles, Popcorn and Arcade went dark, and 1 fuse blew."]
  tab.click("Ices")
  tab.click("Ices")
  expect tab.is_visible("That lineup is already in your notebook.") and tab.is_disabled("Power on")
  expect tab.texts(css(".spares-left")) == ["6 spare fuses"]
  expect tab.count(css(".fuse")) == 7 and tab.count(css(".fuse.spent")) == 1
}

test "when the spares run out the trials end, and the market can still open" {
  tab = open_tab("/")
  choose_night(tab, :tuesday)

  // Popcorn and Grill are too much for their cord, and the other three for theirs.
  try_out(tab, ["Popcorn", "Grill"])
  for key in ["1", "2", "1", "3", "1", "2", "1"] {
    tab.press(key)
    tab.click("Power on")
  }

  expect tab.texts(css(".spares-left")) == ["1 spare fuse"] and tab.is_disabled("Ask Auntie")
  try_out(tab, ["Arcade", "Karaoke", "Boba"])
  pick(tab, ["Grill"])
  expect tab.is_visible("No spares left. Finish your drawing, pick a lineup and open.")
  expect tab.is_disabled("Power on") and tab.is_enabled("Open the market")
  tab.press("p")
  expect tab.texts(css(".rocker")) == ["off", "off", "off", "off", "on"]
}
