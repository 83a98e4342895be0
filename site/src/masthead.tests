import test_tabs { BoundingBox, BrowserTab, css, open_tab }
import ./nights { Night }
import ./player {
  ask_to_deal, choose_night, draw_monday, listed, market_shown, move_plug, open_muted, open_with,
  set_fuse, try_out,
}
import ./progress { Progress }
import ./screens { Screen, expect_in_view, expect_inside, open_both_ways, open_still }
import ./stored { load }

with test_tabs

test "a newcomer's list has all six nights, with no lanterns" {
  tab = open_muted()
  for night in Night.all { expect listed(tab, night) == "0 of 3 lanterns" }
}

test "each night keeps its own game, and Undo doesn't cross between them" {
  tab = open_tab("/")
  try_out(tab, ["Ices"])
  tab.click("Add a cord")
  expect listed(tab, :saturday) == "0 of 3 lanterns"
  choose_night(tab, :saturday)
  expect tab.is_disabled("Undo") and tab.count(css(".amps")) == 0
  tab.reload()
  expect tab.count(css(".stall")) == 8 and tab.texts(css(".spares-left")) == ["16 spare fuses"]
  expect listed(tab, :monday) == "0 of 3 lanterns"
  choose_night(tab, :monday)
  expect tab.texts(css(".amps")) == ["6"] and tab.count(css(".box")) == 2
}

test "a night's best score outlasts a worse market" {
  tab = open_tab("/")
  draw_monday(tab)
  open_with(tab, ["Ices", "Popcorn"])
  tab.click("Another Monday")
  names = tab.texts(css(".stall .name"))
  expect names != ["Noodles", "Ices", "Popcorn", "Arcade"]
  open_with(tab, [names[0]])
  expect tab.texts(css(".score")) == ["A rough night. 1 of 3 lanterns."]
  tab.click("On to Tuesday")
  expect listed(tab, :monday) == "3 of 3 lanterns"
}

test "a game that's under way isn't thrown out without asking" {
  tab = open_tab("/")
  try_out(tab, ["Ices"])
  for (answer, trials) in [("Cancel", 1), ("Leave it", 0)] {
    ask_to_deal(tab)
    tab.click(answer)
    expect tab.count(css(".amps")) == trials
  }
}

test "a drawing that has only its main fuse set isn't thrown out without asking" {
  tab = open_tab("/")
  set_fuse(tab, "Generator", "10")
  ask_to_deal(tab)
  tab.click("Cancel")
  expect tab.value("Generator fuse, in amps") == "10"
}

test "the sound stays off once it's been turned off" {
  tab = open_tab("/")
  expect tab.attribute("Sound", "aria-pressed") == "true"
  tab.click("Sound")
  tab.reload()
  expect tab.attribute("Sound", "aria-pressed") == "false"
}

test "the market's number is shown with its night, before and after the opening" {
  tab = open_muted()
  expect market_shown(tab) == "Monday Market 1"
  ask_to_deal(tab)
  expect market_shown(tab) == "Monday Market 2"
  open_with(tab, [tab.texts(css(".stall .name"))[0]])
  expect market_shown(tab) == "Monday Market 2"
  tab.click("On to Tuesday")
  expect market_shown(tab) == "Tuesday Market 1"
}

// The first market's, one that's a date, and the longest.
const numbers: List<u32> = [1, 20270108, 4294967295]

fn places(tab: BrowserTab) -> List<BoundingBox> {
  tab.bounding_boxes(css(".masthead, .masthead .icon, h1 .neon, .lever, .stall, .box, .checker"))
}

test "a long number can be read whole on a laptop and a phone, and moves nothing else" {
  set_time_limit(240s)
  tab = open_both_ways(each(Screen.all))
  for night in Night.all {
    layouts = numbers.map(number => {
      load(tab, Progress { night, number })
      expect market_shown(tab) == "{night.label} Market {number}"
      expect_masthead_whole(tab)
      places(tab)
    })

    expect layouts.all(layout => layout == layouts[0])
  }
}

// The number fits its button, and no word of the title is split or covered.
fn expect_masthead_whole(tab: BrowserTab) {
  expect_inside(tab, "#market-number", ".nights")
  expect tab.bounding_box(css("h1 .neon")).height < 2.0 * tab.bounding_box(css(".faulty")).height
  expect not tab.bounding_boxes(css("h1 > *"))
    .any(it => it.overlaps(tab.bounding_box(css(".nights"))))
  expect not tab.overflows_horizontally(css("html, .masthead, h1, .nights, #market-number"))
}

test "on a touch phone, the toolbar stays in view under a chain of two cords, whatever the number" {
  set_time_limit(120s)
  tab = open_still(Screen.phone.width, Screen.phone.height, has_touch: true)
  for number in numbers {
    load(tab, Progress { night: :saturday, number })
    for _ in 0..2 { tab.click("Add a cord") }
    move_plug(tab, "Cord B", "Cord A")
    tab.scroll_by(css(".street"), 0, -1000)
    expect_in_view(tab, :phone, ".toolbar :is([aria-label=Undo], .add)", 2)
  }
}
