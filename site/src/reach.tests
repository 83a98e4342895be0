// Whether each control can be reached, with nothing lying over it.
import test_tabs { css }
import ./lineup { Lineup }
import ./nights { deal }
import ./player { plug_of }
import ./progress { Move, Progress }
import ./screens { expect_uncovered, open_still }
import ./stored { load }
import ./trees { tangle }
import ./wiring { Outlet, Wiring }

with test_tabs

test "on a phone, a cord can be removed when another's plug hangs just above its corner" {
  var drawing = Wiring(4, 20)
  for cord in [Outlet.a, Outlet.b] { drawing.add_cord(cord, 10) }
  drawing.plug_in(:cord(:b), :a)
  for place in 0..4 {
    drawing.plug_in(:stall(place), if place == 0 { :a } else { :b })
  }

  tab = open_still(390, 800)
  load(tab, Progress { night: :monday, drawing })
  tab.point_at("Remove Cord A", 12, 12)
  tab.pointer_down()
  tab.pointer_up()
  expect tab.texts(css(".box .title")) == ["Generator", "Cord B"]
}

test "no control of a cord is covered, in tangled drawings on narrow screens" {
  set_time_limit(240s)
  tab = open_still(340, 900)
  for seed in 0..9 {
    tab.resize([340, 390, 700][seed % 3], 900)
    drawing = tangle(seed)
    load(tab, Progress { night: :saturday, drawing, switches: Lineup.first(8) })
    expect tab.count(css(".box")) == 5 and not tab.overflows_horizontally(css("html"))
    for cord, _ in drawing.cords {
      expect_uncovered(tab, plug_of(cord.label))
      for verb in ["Remove", "Weaker fuse in", "Stronger fuse in"] {
        expect_uncovered(tab, "{verb} {cord.label}")
      }
    }
  }
}

test "the generator's fuse comes out from under the toolbar when the Tab key reaches it" {
  tab = open_still(1280, 620)
  load(tab, Progress { night: :friday, drawing: deal(:friday, 1).wiring })
  expect tab.bounding_box("Weaker fuse in Generator").overlaps(tab.bounding_box(css(".toolbar")))
  tab.press_in(css(".stall:last-child"), "tab")
  expect tab.is_focused("Weaker fuse in Generator")
  expect not tab.bounding_box(css(":focus")).overlaps(tab.bounding_box(css(".toolbar")))
}

test "nothing that the Tab key reaches is under a sticky bar, going forward or back" {
  set_time_limit(240s)
  tab = open_still(1280, 620)

  // The drawing is too deep for the window, and the trials too many for the notebook.
  pairs = Lineup.all(7).filter(lineup => lineup.places().size == 2)
  moves = pairs.map(lineup => Move { lineup, is_tip: false })
  drawing = deal(:friday, 1).wiring
  load(tab, Progress { night: :friday, moves, drawing, switches: Lineup.first(7) })

  tab.focus("How to play")
  for (key, end) in [("tab", "Open the market"), ("shift+tab", "How to play")] {
    while not tab.is_focused(end) {
      tab.press(key)
      focused = tab.bounding_box(css(":focus"))
      for (beneath, bar) in [(".diagram :focus", css(".toolbar")), ("tbody :focus", css("th"))] {
        if tab.count(css(beneath)) == 0 { continue }
        expect not tab.bounding_boxes(bar).any(box => box.overlaps(focused))
      }
    }
  }
}

test "a plug that's pressed near the bottom of the window stays under the finger" {
  tab = open_still(390, 900)
  tab.click("Add a cord")
  before = tab.bounding_box(plug_of("Cord A"))
  tab.resize(390, before.y.to_int_clamped(0, 900) + 50)

  // A step scrolls to its target, so this one goes by the plug's place on the page.
  tab.finger_down(css("html"), before.x + 14.0, before.y + 14.0)
  expect tab.bounding_box(plug_of("Cord A")).overlaps(before)
  tab.finger_up()
  expect tab.count(css(".socket")) == 1
}
