import test_tabs { BrowserTab, css, open_tab }
import ./lineup { Lineup }
import ./player { choose_night, draw_monday, open_muted, open_with, pick, set_fuse, switched_on }

with test_tabs

test "a drawing with another rating but the same blackouts wins, with the busiest lineup" {
  tab = open_tab("/")
  draw_monday(tab)
  set_fuse(tab, "Cord A", "8")
  open_with(tab, ["Ices", "Popcorn"])
  expect tab.texts(css(".score")) == ["A perfect night! 3 of 3 lanterns."]
  expect tab.is_visible("These cords can't serve more than 13 visitors.")
  expect tab.count(css(".prize .lantern.lit")) == 3 and tab.count(css(".fireworks")) == 1
  expect tab.texts(css(".box .rating")) == ["10 A fuse", "7 A fuse"]
  tab.click("Your drawing")
  expect tab.texts(css(".box .rating")) == ["10 A fuse", "8 A fuse"]
}

test "a wrong drawing and a quiet lineup are each shown what they missed" {
  tab = open_tab("/")
  open_with(tab, ["Ices", "Arcade"])
  expect tab.texts(css(".prize h3"))
    == ["The drawing is off", "The lights stayed on", "Not the best lineup"]
  expect tab.texts(css(".prize p")) == [
    "It has the wrong result for Noodles, Popcorn and Arcade",
    "You opened for 11 visitors with Ices and Arcade",
    "You could have kept 13 visitors with Ices and Popcorn",
  ]
  expect tab.count(css(".prize .lantern.lit")) == 1 and tab.count(css(".fireworks")) == 0
  tab.click("Noodles, Popcorn and Arcade")
  expect tab.texts(css(".rocker")) == ["dark", "off", "dark", "dark"]
}

test "the question warns of what the player knows, keeps the rest secret, and can be declined" {
  tab = open_tab("/")
  pick(tab, ["Noodles", "Ices", "Popcorn"])
  expect tab.texts(css(".lineup b")) == ["15 visitors"]
  tab.click("Open the market")
  expect not tab.has_text(css("dialog"), "blows a fuse")
  tab.click("Not yet")
  tab.click("Power on")
  tab.click("Open the market")
  expect tab.has_text(css("dialog"), "blows a fuse! Your drawing doesn't fit 1 of your trials.")
  tab.click("Open up")
  expect tab.texts(css(".score")) == ["Lights out. 0 of 3 lanterns."]
}

test "no key changes the lineup or the drawing while the question is up" {
  tab = open_tab("/")
  draw_monday(tab)
  pick(tab, ["Ices", "Popcorn"])
  tab.click("Open the market")
  for key in ["1", "p", "ctrl+z"] { tab.press(key) }
  tab.click("Open up")
  expect tab.texts(css(".score")) == ["A perfect night! 3 of 3 lanterns."]
  expect tab.count(css(".amps")) == 0
}

fn promise(tab: BrowserTab) -> Text { tab.texts(css(".opening .lineup"))[0] }

test "a lineup is only said to bring its visitors once it has held, and never once it has blown" {
  tab = open_muted()
  pick(tab, ["Noodles", "Ices", "Popcorn", "Arcade"])
  untried = promise(tab)
  tab.click("Power on")
  expect promise(tab) == "This lineup blows a fuse"
  expect untried == "This lineup would bring 18 visitors if it holds"
  tab.reload()
  expect promise(tab) == "This lineup blows a fuse" and tab.is_enabled("Open the market")

  pick(tab, ["Ices", "Popcorn"])
  expect promise(tab) == "This lineup would bring 13 visitors if it holds"
  tab.click("Power on")
  expect promise(tab) == "This lineup brings 13 visitors"
}

// Leaves out each stall's own sign, and what the results say of the busiest lineup.
fn speaks_of(tab: BrowserTab, crowd: Int) -> Bool {
  parts = tab.texts(css(".stage > :not(.street), .market > :not(.stage), dialog"))
  parts.any(part => part.replace("could have kept 13", "").contains(" {crowd} visitors"))
}

test "whatever the lineup, all that's said of its visitors goes by the notebook" {
  set_time_limit(120s)
  stalls = [("Noodles", 2), ("Ices", 8), ("Popcorn", 5), ("Arcade", 3)]
  places = Lineup { bits: u8(each(1..16)) }.places()
  crowd = places.sum(place => stalls[place].1)
  tab = open_muted()
  pick(tab, places.map(place => stalls[place].0))
  expect_said(tab, "would bring {crowd} visitors if it holds")
  tab.click("Not yet")

  tab.click("Power on")
  has_held = tab.texts(css(".blew")) == ["0"]
  expect_said(tab, if has_held { "brings {crowd} visitors" } else { "blows a fuse" })
  expect speaks_of(tab, crowd) == has_held
  tab.click("Open up")
  expect tab.count(css(".score")) == 1 and speaks_of(tab, crowd) == has_held
}

// Both beside the button and in its question, which is left up.
fn expect_said(tab: BrowserTab, said: Str) {
  expect promise(tab) == "This lineup {said}"
  tab.click("Open the market")
  expect tab.has_text(css("dialog"), "lineup {said}")
}

test "a blackout that Auntie put in the notebook counts, and one that's only drawn doesn't" {
  tab = open_muted()
  tab.click("Ask Auntie")
  expect promise(tab) == "This lineup blows a fuse"
  set_fuse(tab, "Generator", "1")
  pick(tab, ["Ices"])
  expect promise(tab) == "This lineup would bring 8 visitors if it holds"
  tab.click("Power on")
  expect promise(tab) == "This lineup brings 8 visitors"
}

test "the question warns of a blackout that only the drawing predicts, and the lights stay on" {
  tab = open_muted()
  set_fuse(tab, "Generator", "7")
  tab.click("Open the market")
  expect tab.is_visible(
    "You'll open with Noodles and Ices. This lineup would bring 10 visitors if it holds. "
      + "Your drawing says that this lineup blows a fuse! "
      + "This ends the night, and the real cords are dug up."
  )

  tab.click("Open up")
  expect tab.is_visible("The lights stayed on")
  expect tab.texts(css(".rocker")) == ["lit", "lit", "off", "off"]
  expect tab.texts(css(".score")) == ["A rough night. 1 of 3 lanterns."]
}

test "no night follows Saturday, and once it's open the switches show their blackouts at once" {
  tab = open_muted()
  choose_night(tab, :saturday)
  open_with(tab, ["Popcorn", "Boba", "Ices", "Karaoke"])
  expect tab.texts(css(".score")) == ["A good night. 2 of 3 lanterns."]
  expect tab.texts(css(".results .top button")) == ["Another Saturday"]

  pick(tab, ["Grill", "Ices", "Arcade", "Karaoke", "Goldfish"])
  for _ in 0..2 {
    expect switched_on(tab) == ["Grill", "Ices", "Arcade", "Karaoke", "Goldfish"]
    expect tab.texts(css(".stall:not(.is-off) .rocker")) == ["lit", "dark", "dark", "dark", "dark"]
    expect tab.count(css(".amps")) == 0
    expect tab.texts(css(".score")) == ["A good night. 2 of 3 lanterns."]
    tab.reload()
  }
}
