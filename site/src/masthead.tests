import test_tabs { BoundingBox, BrowserTab, css, open_tab }
import ./nights { Night }
import ./player { ask_to_deal, draw_monday, market_shown, open_muted, open_with, set_fuse, try_out }
import ./progress { Progress }
import ./reach { expect_inside, open_both_ways }
import ./stored { load }

with test_tabs

test "each night keeps its own game, and Undo doesn't cross between them" {
  tab = open_tab("/")
  try_out(tab, ["Ices"])
  tab.click("Add a cord")
  tab.click("Monday: choose a night")
  tab.click("Saturday, 0 of 3 lanterns")
  expect tab.is_disabled("Undo") and tab.count(css(".amps")) == 0
  tab.reload()
  expect tab.count(css(".stall")) == 8 and tab.texts(css(".spares-left")) == ["16 spare fuses"]
  tab.click("Saturday: choose a night")
  tab.click("Monday, 0 of 3 lanterns")
  expect tab.texts(css(".amps")) == ["6"] and tab.count(css(".box")) == 2
}

test "a night's best score outlasts a worse market" {
  tab = open_tab("/")
  draw_monday(tab)
  open_with(tab, ["Ices", "Popcorn"])
  tab.click("Another Monday")
  names = tab.texts(css(".stall .name"))
  expect names != ["Noodles", "Ices", "Popcorn", "Arcade"]
  open_with(tab, [names[0]])
  expect tab.texts(css(".score")) == ["A rough night. 1 of 3 lanterns."]
  tab.click("On to Tuesday")
  tab.click("Tuesday: choose a night")
  expect tab.is_visible("Monday, 3 of 3 lanterns")
}

test "a game that's under way isn't thrown out without asking" {
  tab = open_tab("/")
  try_out(tab, ["Ices"])
  for (answer, trials) in [("Cancel", 1), ("Leave it", 0)] {
    tab.click("Monday: choose a night")
    tab.click("Deal a new market")
    tab.click(answer)
    expect tab.count(css(".amps")) == trials
  }
}

test "a drawing that has only its main fuse set isn't thrown out without asking" {
  tab = open_tab("/")
  set_fuse(tab, "Generator", "10")
  tab.click("Monday: choose a night")
  tab.click("Deal a new market")
  tab.click("Cancel")
  expect tab.value("Generator fuse, in amps") == "10"
}

test "the sound stays off once it's been turned off" {
  tab = open_tab("/")
  expect tab.attribute("Sound", "aria-pressed") == "true"
  tab.click("Sound")
  tab.reload()
  expect tab.attribute("Sound", "aria-pressed") == "false"
}

test "the market's number is shown with its night, before and after the opening" {
  tab = open_muted()
  expect market_shown(tab) == "Monday Market 1"
  ask_to_deal(tab)
  expect market_shown(tab) == "Monday Market 2"
  open_with(tab, [tab.texts(css(".stall .name"))[0]])
  expect market_shown(tab) == "Monday Market 2"
  tab.click("On to Tuesday")
  expect market_shown(tab) == "Tuesday Market 1"
}

fn places(tab: BrowserTab) -> List<BoundingBox> {
  tab.bounding_boxes(css(".masthead, .masthead .icon, h1 .neon, .lever, .stall, .box, .checker"))
}

test "the longest number can be read whole on a laptop and a phone, and moves nothing else" {
  set_time_limit(240s)
  (width, height) = each((1366, 680), (360, 800))
  tab = open_both_ways(width, height)
  for night in Night.all {
    load(tab, Progress { night })
    before = places(tab)
    load(tab, Progress { night, number: 4294967295 })
    expect market_shown(tab) == "{night.label} Market 4294967295" and places(tab) == before
    expect_inside(tab, "#market-number", ".nights")
    expect tab.bounding_box(css("h1 .neon")).height < 2.0 * tab.bounding_box(css(".faulty")).height
    expect not tab.bounding_boxes(css("h1 > *"))
      .any(it => it.overlaps(tab.bounding_box(css(".nights"))))
    expect not tab.overflows_horizontally(css("html, .masthead, h1, .nights, #market-number"))
  }
}
