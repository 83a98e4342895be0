// Tuesday to Friday, played on the page. The figures are worked out by hand, from the first markets
// in known_markets.tests.
import test_tabs { BrowserTab, css, open_tab }
import ./nights { Night }
import ./player { choose_night, move_plug, open_with, set_fuse, try_all, try_out }

with test_tabs

fn visit(night: Night) -> BrowserTab {
  tab = open_tab("/")
  choose_night(tab, night)
  tab
}

fn draw_cord(tab: BrowserTab, cord: Str, amps: Str, stalls: [Str], source: Str? = none) {
  tab.click("Add a cord")
  set_fuse(tab, cord, amps)
  if source is some(outlet) { move_plug(tab, cord, outlet) }
  for stall in stalls { move_plug(tab, stall, cord) }
}

// The fuses that are dug up are listed from the generator outward.
fn expect_perfect(tab: BrowserTab, visitors: Int, real_fuses: [Int]) {
  expect tab.texts(css(".score")) == ["A perfect night! 3 of 3 lanterns."]
  expect tab.is_visible("These cords can't serve more than {visitors} visitors.")
  expect tab.texts(css(".box .rating")) == real_fuses.map(amps => "{amps} A fuse")
}

test "Tuesday's two cords can blow together, and the night can be won" {
  set_time_limit(120s)
  tab = visit(:tuesday)
  try_all(tab)
  expect tab.texts(css(".headline")) == ["Everything went dark, and 2 fuses blew."]
  expect tab.texts(css(".spares-left")) == ["8 spare fuses"]

  draw_cord(tab, "Cord A", "10", ["Arcade", "Karaoke", "Boba"])
  draw_cord(tab, "Cord B", "10", ["Popcorn", "Grill"])
  set_fuse(tab, "Generator", "14")
  open_with(tab, ["Karaoke", "Grill"])
  expect_perfect(tab, 17, [14, 10, 10])
}

test "Wednesday's far cord saves the near one, and either of its busiest lineups wins" {
  set_time_limit(120s)
  tab = visit(:wednesday)
  try_all(tab)
  expect tab.texts(css(".headline")) == ["Goldfish, Ices and Karaoke went dark, and 1 fuse blew."]
  try_out(tab, ["Ices", "Boba", "Karaoke", "Noodles"])
  expect tab.texts(css(".rocker")) == ["off", "dark", "off", "dark", "dark", "lit"]
  try_out(tab, ["Goldfish", "Karaoke"])
  expect tab.texts(css(".headline")) == ["Everything held at 11 A."]
  expect tab.texts(css(".spares-left")) == ["8 spare fuses"]

  draw_cord(tab, "Cord A", "14", ["Boba"])
  draw_cord(tab, "Cord B", "11", ["Goldfish", "Ices", "Karaoke"], source: "Cord A")
  set_fuse(tab, "Generator", "21")
  open_with(tab, each("Grill Boba Karaoke", "Goldfish Grill Boba Noodles").words().list())
  expect_perfect(tab, 19, [21, 14, 11])
}

test "Thursday's blackout can span both branches, and the night can be won" {
  set_time_limit(120s)
  tab = visit(:thursday)
  try_all(tab)
  expect tab.texts(css(".rocker")) == ["dark", "dark", "lit", "dark", "dark", "dark"]
  try_out(tab, ["Noodles", "Popcorn", "Arcade", "Karaoke"])
  expect tab.texts(css(".headline")) == ["Everything went dark, and 1 fuse blew."]
  expect tab.texts(css(".blew")) == ["1", "2"]
  expect tab.texts(css(".spares-left")) == ["9 spare fuses"]

  draw_cord(tab, "Cord A", "14", ["Arcade"])
  draw_cord(tab, "Cord B", "11", ["Karaoke", "Goldfish"], source: "Cord A")
  draw_cord(tab, "Cord C", "9", ["Noodles", "Popcorn", "Grill"])
  set_fuse(tab, "Generator", "19")
  open_with(tab, ["Noodles", "Arcade", "Karaoke", "Grill"])
  expect_perfect(tab, 20, [19, 14, 9, 11])
}

test "each of Friday's three cords in a row can be blown, and the night can be won" {
  set_time_limit(120s)
  tab = visit(:friday)
  expect tab.texts(css(".toolbar h2")) == ["Your drawing · 3 cords are buried here"]
  try_all(tab)
  expect tab.texts(css(".rocker")) == ["lit", "dark", "dark", "dark", "dark", "lit", "lit"]
  try_out(tab, ["Arcade", "Boba", "Grill", "Karaoke", "Popcorn", "Ices"])
  expect tab.texts(css(".rocker")) == ["lit", "dark", "dark", "dark", "off", "dark", "lit"]
  try_out(tab, ["Arcade", "Boba", "Grill", "Karaoke", "Ices"])
  expect tab.texts(css(".rocker")) == ["lit", "dark", "dark", "dark", "off", "off", "dark"]
  expect tab.texts(css(".spares-left")) == ["9 spare fuses"]

  draw_cord(tab, "Cord A", "25", ["Ices"])
  draw_cord(tab, "Cord B", "21", ["Popcorn"], source: "Cord A")
  draw_cord(tab, "Cord C", "18", ["Boba", "Grill", "Karaoke", "Noodles"], source: "Cord B")
  set_fuse(tab, "Generator", "28")
  expect tab.is_visible("Your drawing fits 3 of 3 trials.")
  open_with(tab, ["Arcade", "Boba", "Popcorn", "Ices"])
  expect_perfect(tab, 29, [28, 25, 21, 18])
}
