// What a small laptop has in view at once.
import test_tabs { BrowserTab, css }
import ./nights { deal }
import ./player { move_plug, open_with }
import ./progress { Progress }
import ./reach { load, open_still }

with test_tabs

const width = 1366
const height = 680

// There are this many parts, each is wholly in the window, and none lies over another.
fn expect_in_view(tab: BrowserTab, parts: Str, count: Int) {
  boxes = tab.bounding_boxes(css("{parts}, .toolbar"))
  expect boxes.size == count + 1
  for at, box in boxes {
    expect box.x >= 0.0 and box.x + box.width <= F64(width)
    expect box.y >= 0.0 and (box.y + box.height).round() <= F64(height)
    for other in boxes[..at] { expect not box.overlaps(other) }
  }
}

fn expect_drawing_in_view(tab: BrowserTab, stalls: Int, fuses: Int) {
  expect_in_view(tab, ".lever, .stall, .box", 1 + stalls + fuses)
}

// The results come first, and may have to be scrolled past.
fn expect_wiring_in_view(tab: BrowserTab, stalls: Int, fuses: Int) {
  tab.scroll_by(css(".street"), 0, 1000)
  expect_in_view(tab, ".stall, .box", stalls + fuses)
}

test "Friday's chain of three cords is in view with the stalls, drawn and dug up" {
  set_time_limit(120s)
  tab = open_still(width, height)
  load(tab, Progress { night: :friday })
  for _ in 0..3 { tab.click("Add a cord") }
  move_plug(tab, "Cord B", "Cord A")
  move_plug(tab, "Cord C", "Cord B")
  expect_drawing_in_view(tab, 7, 4)
  open_with(tab, ["Ices"])
  expect_wiring_in_view(tab, 7, 4)
}

test "Saturday's real wiring is in view with the stalls, drawn and dug up" {
  set_time_limit(120s)
  tab = open_still(width, height)
  load(tab, Progress { night: :saturday, drawing: deal(:saturday, 1).wiring })
  expect_drawing_in_view(tab, 8, 5)
  open_with(tab, ["Ices"])
  expect_wiring_in_view(tab, 8, 5)
}
