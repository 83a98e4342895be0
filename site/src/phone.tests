// What a small phone has in view at once.
import test_tabs { BrowserTab, css }
import ./model { depth }
import ./nights { Night, deal }
import ./player { check_drawing, set_fuse }
import ./samples { after_trials, longest_answer, with_all_tried }
import ./screens { expect_in_view, expect_inside, expect_uncovered, open_both_ways }
import ./stored { load, load_game }
import ./trees { tangle }
import ./wiring { Outlet, Wiring }

with test_tabs

// All of this is in view with the page at its top.
fn expect_drawing_in_view(tab: BrowserTab, stalls: Int, fuses: Int) {
  parts = "h1, .lever, .stall, .box, .fits, .answer, .checker button"
  expect_in_view(tab, :phone, parts, 5 + stalls + fuses)
  expect not tab.overflows_horizontally(css("html"))
  expect_uncovered(tab, "Check my drawing")
}

test "on any night, the stalls, a drawing up to two cords deep, its ranges and Check are in view" {
  set_time_limit(240s)
  tangles = List.filled_by(40, seed => (Night.saturday, tangle(seed)))
  real = Night.all.map(night => (night, deal(night, 1).wiring))
  var chain = Wiring(4, 10)
  for cord in [Outlet.a, Outlet.b] { chain.add_cord(cord, 5) }
  chain.plug_in(:cord(:b), :a)
  drawings =
    (real + [(Night.monday, chain)] + tangles).filter(((_, drawing)) => depth(drawing) <= 2)

  tab = open_both_ways(:phone)
  for (night, drawing) in drawings[..10] {
    load(tab, with_all_tried(night, drawing))
    expect_drawing_in_view(tab, night.stalls, drawing.outlets().size)
    _ = check_drawing(tab)
    expect_drawing_in_view(tab, night.stalls, drawing.outlets().size)

    expect_inside(tab, ".range", ".box")
    others = tab.bounding_boxes(css(".title, .stepper, .plug, .remove"))
    for range in tab.bounding_boxes(css(".range")) {
      expect not others.any(other => other.overlaps(range))
    }
  }
}

test "the longest answer is in view, and doesn't move the button" {
  tab = open_both_ways(:phone)
  load_game(tab, :saturday, longest_answer())
  button = tab.bounding_box("Check my drawing")
  expect check_drawing(tab).ends_with("Ices, Arcade, Noodles, Karaoke and Goldfish.")
  expect_drawing_in_view(tab, 8, 1)
  expect tab.bounding_box("Check my drawing") == button
}

test "the count of trials that fit is under the drawing, and follows an edit" {
  tab = open_both_ways(:phone)
  expect tab.is_visible("No trials yet.")
  load_game(tab, :monday, after_trials(:monday, [15, 10, 7]))
  expect tab.is_visible("Fits 3 of 3 trials.")
  set_fuse(tab, "Cord A", "9")
  expect tab.is_visible("Fits 2 of 3 trials.")
}
