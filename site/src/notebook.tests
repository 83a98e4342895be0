import test_tabs { BrowserTab, css, open_tab }
import ./player { draw_monday, set_fuse, try_all, try_out }

with test_tabs

fn after_three_trials() -> BrowserTab {
  tab = open_tab("/")
  tab.resize(1280, 900)
  try_all(tab)
  try_out(tab, ["Ices", "Arcade"])
  try_out(tab, ["Noodles", "Ices", "Popcorn"])
  tab
}

test "the trials are listed newest first, and can be sorted by load" {
  tab = after_three_trials()
  expect tab.texts(css(".amps")) == ["11", "10", "15"]
  expect tab.texts(css(".blew")) == ["1", "0", "1"]
  expect tab.count(css(".lamp.on")) == 9 and tab.count(css(".lamp.out")) == 6
  expect tab.count(css(".lamp.trade-ices.out")) == 1
  tab.click(css("th button", text: "Amps"))
  expect tab.texts(css(".turn")) == ["2", "3", "1"]
}

test "a second press on a heading turns the order round, and each heading sorts by its own column" {
  tab = after_three_trials()
  for _ in 0..2 { tab.click(css("th button", text: "Amps")) }
  expect tab.texts(css(".turn")) == ["1", "3", "2"]
  tab.click(css("th button", text: "Blew"))
  expect tab.texts(css(".turn")) == ["2", "1", "3"]
  tab.click(css("th button", text: "Fits"))
  expect tab.texts(css(".turn")) == ["1", "3", "2"]
}

test "each trial says whether the drawing fits it" {
  tab = after_three_trials()
  expect tab.texts(css(".fit")) == ["no", "yes", "no"]
  expect tab.is_visible("Your drawing fits 1 of 3 trials.")
  draw_monday(tab)
  expect tab.is_visible("Your drawing fits 3 of 3 trials.")
  set_fuse(tab, "Cord A", "9")
  expect tab.texts(css(".fit")) == ["yes", "yes", "no"]
}

test "pressing a trial shows it on the street again, at no cost" {
  tab = after_three_trials()
  tab.click("Trial 2: Ices and Arcade. Everything held at 10 A.")
  expect tab.texts(css(".rocker")) == ["off", "lit", "off", "lit"]
  expect tab.texts(css(".spares-left")) == ["5 spare fuses"]
}
