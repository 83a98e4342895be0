import test_tabs { BrowserTab, css, open_tab }
import ./player { draw_monday, open_muted, open_with, pick, set_fuse, try_out }

with test_tabs

test "a drawing with another rating but the same blackouts wins, with the busiest lineup" {
  tab = open_tab("/")
  draw_monday(tab)
  set_fuse(tab, "Cord A", "8")
  open_with(tab, ["Ices", "Popcorn"])
  expect tab.texts(css(".score")) == ["A perfect night! 3 of 3 lanterns."]
  expect tab.is_visible("These cords can't serve more than 13 visitors.")
  expect tab.count(css(".prize .lantern.lit")) == 3 and tab.count(css(".fireworks")) == 1
  expect tab.texts(css(".box .rating")) == ["10 A fuse", "7 A fuse"]
  tab.click("Your drawing")
  expect tab.texts(css(".box .rating")) == ["10 A fuse", "8 A fuse"]
}

test "a wrong drawing and a quiet lineup are each shown what they missed" {
  tab = open_tab("/")
  open_with(tab, ["Ices", "Arcade"])
  expect tab.texts(css(".prize h3"))
    == ["The drawing is off", "The lights stayed on", "Not the best lineup"]
  expect tab.texts(css(".prize p")) == [
    "It has the wrong result for Noodles, Popcorn and Arcade",
    "You opened for 11 visitors with Ices and Arcade",
    "You could have kept 13 visitors with Ices and Popcorn",
  ]
  expect tab.count(css(".prize .lantern.lit")) == 1 and tab.count(css(".fireworks")) == 0
  tab.click("Noodles, Popcorn and Arcade")
  expect tab.texts(css(".rocker")) == ["dark", "off", "dark", "dark"]
}

test "the question warns of what the player knows, keeps the rest secret, and can be declined" {
  tab = open_tab("/")
  pick(tab, ["Noodles", "Ices", "Popcorn"])
  expect tab.texts(css(".lineup b")) == ["15 visitors"]
  tab.click("Open the market")
  expect not tab.has_text(css("dialog"), "blows a fuse")
  tab.click("Not yet")
  tab.click("Power on")
  tab.click("Open the market")
  expect tab.has_text(css("dialog"), "blows a fuse! Your drawing doesn't fit 1 of your trials.")
  tab.click("Open up")
  expect tab.texts(css(".score")) == ["Lights out. 0 of 3 lanterns."]
}

test "no key changes the lineup or the drawing while the question is up" {
  tab = open_tab("/")
  draw_monday(tab)
  pick(tab, ["Ices", "Popcorn"])
  tab.click("Open the market")
  for key in ["1", "p", "ctrl+z"] { tab.press(key) }
  tab.click("Open up")
  expect tab.texts(css(".score")) == ["A perfect night! 3 of 3 lanterns."]
  expect tab.count(css(".amps")) == 0
}

fn promise(tab: BrowserTab) -> Text { tab.texts(css(".opening .lineup"))[0] }

test "a lineup is only said to bring its visitors once it has held, and never once it has blown" {
  tab = open_muted()
  pick(tab, ["Noodles", "Ices", "Popcorn", "Arcade"])
  untried = promise(tab)
  tab.click("Power on")
  expect promise(tab) == "This lineup blows a fuse"
  expect untried == "This lineup would bring 18 visitors if it holds"
  tab.reload()
  expect promise(tab) == "This lineup blows a fuse" and tab.is_enabled("Open the market")

  pick(tab, ["Ices", "Popcorn"])
  expect promise(tab) == "This lineup would bring 13 visitors if it holds"
  tab.click("Power on")
  expect promise(tab) == "This lineup brings 13 visitors"
}
