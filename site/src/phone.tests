// What a small phone has in view at once.
import test_tabs { BrowserTab, css }
import ./lineup { Lineup }
import ./model { depth }
import ./nights { Night, deal }
import ./player { check_drawing, market_shown, move_plug, set_fuse }
import ./progress { Move, Progress }
import ./reach { expect_inside, expect_uncovered, open_both_ways, open_still, tangle }
import ./samples { after_trials, longest_answer }
import ./stored { load, load_game }
import ./wiring { Outlet, Wiring }

with test_tabs

const width = 360
const height = 800

// With the page at its top, each part is wholly in the window, and none lies over another.
fn expect_in_view(tab: BrowserTab, stalls: Int, fuses: Int) {
  boxes = tab.bounding_boxes(css("h1, .lever, .stall, .box, .fits, .answer, .checker button"))
  expect boxes.size == 5 + stalls + fuses
  for at, box in boxes {
    expect box.width > 0.0 and box.x >= 0.0 and box.x + box.width <= F64(width)
    expect box.y >= 0.0 and box.y + box.height <= F64(height)
    for other in boxes[..at] { expect not box.overlaps(other) }
  }

  expect not tab.overflows_horizontally(css("html"))
  expect_uncovered(tab, "Check my drawing")
}

test "on any night, the stalls, a drawing up to two cords deep, its ranges and Check are in view" {
  set_time_limit(240s)
  tangles = List.filled_by(40, seed => (Night.saturday, tangle(seed)))
  real = Night.all.map(night => (night, deal(night, 1).wiring))
  var chain = Wiring(4, 10)
  for cord in [Outlet.a, Outlet.b] { chain.add_cord(cord, 5) }
  chain.plug_in(:cord(:b), :a)
  drawings =
    (real + [(Night.monday, chain)] + tangles).filter(((_, drawing)) => depth(drawing) <= 2)

  tab = open_both_ways(width, height)
  for (night, drawing) in drawings[..10] {
    // A trial of every stall makes for long news, and shows the loads.
    lineup = Lineup.first(night.stalls)
    load(tab, Progress {
      night,
      drawing,
      switches: lineup,
      moves: [Move { lineup, is_tip: false }],
    })

    expect_in_view(tab, night.stalls, drawing.outlets().size)
    _ = check_drawing(tab)
    expect_in_view(tab, night.stalls, drawing.outlets().size)

    expect_inside(tab, ".range", ".box")
    others = tab.bounding_boxes(css(".title, .stepper, .plug, .remove"))
    for range in tab.bounding_boxes(css(".range")) {
      expect not others.any(other => other.overlaps(range))
    }
  }
}

test "the longest answer is in view, and doesn't move the button" {
  tab = open_both_ways(width, height)
  load_game(tab, :saturday, longest_answer())
  button = tab.bounding_box("Check my drawing")
  expect check_drawing(tab).ends_with("Ices, Arcade, Noodles, Karaoke and Goldfish.")
  expect_in_view(tab, 8, 1)
  expect tab.bounding_box("Check my drawing") == button
}

test "the count of trials that fit is under the drawing, and follows an edit" {
  tab = open_both_ways(width, height)
  expect tab.is_visible("No trials yet.")
  load_game(tab, :monday, after_trials(:monday, [15, 10, 7]))
  expect tab.is_visible("Fits 3 of 3 trials.")
  set_fuse(tab, "Cord A", "9")
  expect tab.is_visible("Fits 2 of 3 trials.")
}

test "with touch on, a long market number splits no word and pushes nothing out of view" {
  set_time_limit(120s)
  tab = open_still(width, height, has_touch: true)
  places = [1, 20270108, 4294967295].map(number => {
    tab.visit("/?night=saturday&market={number}")
    if number > 1 { tab.click("Leave it") }
    expect market_shown(tab) == "Saturday Market {number}"
    expect_inside(tab, "#market-number", ".nights")
    expect tab.bounding_box(css("h1 .neon")).height < 2.0 * tab.bounding_box(css(".faulty")).height
    top = tab.bounding_box(css(".stall:last-child")).y

    for _ in 0..2 { tab.click("Add a cord") }
    move_plug(tab, "Cord B", "Cord A")
    tab.scroll_by(css(".street"), 0, -1000)
    for box in [tab.bounding_box("Undo"), tab.bounding_box("Add a cord")] {
      expect box.y + box.height <= F64(height)
    }

    top
  })

  expect places.all(top => top == places[0])
}
