// Opening the page at a size, and checking where its parts lie.
import test_tabs { BrowserTab, css, open_blank_tab }

// The two windows in which README.md promises what's in view.
pub table Screen | width: Int | height: Int {
  laptop         | 1366       | 680
  phone          | 360        | 800
}

pub fn open_still(width: Int, height: Int, has_touch: Bool = false) -> BrowserTab {
  tab = open_blank_tab()
  if has_touch { tab.add_touch_screen() }
  tab.visit("/")
  tab.resize(width, height)
  tab.set_reduced_motion(true)
  tab
}

// The look makes controls and text larger for a finger, so what has to be in view is tried both
// ways.
pub fn open_both_ways(screen: Screen) -> BrowserTab {
  open_still(screen.width, screen.height, has_touch: each(false, true))
}

// There are this many parts, each is wholly in the window, and none lies over another.
pub fn expect_in_view(tab: BrowserTab, screen: Screen, parts: Str, count: Int) {
  boxes = tab.bounding_boxes(css(parts))
  expect boxes.size == count
  for at, box in boxes {
    expect box.width > 0.0 and box.x >= 0.0 and box.x + box.width <= F64(screen.width)
    expect box.y >= 0.0 and box.y + box.height <= F64(screen.height)
    for other in boxes[..at] { expect not box.overlaps(other) }
  }
}

// Pointing fails if something else is in the way.
pub fn expect_uncovered(tab: BrowserTab, target: Str) {
  box = tab.bounding_box(target)
  tab.point_at(target, box.width / 2.0, box.height / 2.0)
}

// Each part lies wholly within the holder that has the same position in the page.
pub fn expect_inside(tab: BrowserTab, parts: Str, holders: Str) {
  (inner, outer) = (tab.bounding_boxes(css(parts)), tab.bounding_boxes(css(holders)))
  expect inner.size == outer.size and not inner.is_empty()
  for at, part in inner {
    holder = outer[at]
    expect part.x >= holder.x and part.x + part.width <= holder.x + holder.width
    expect part.y >= holder.y and part.y + part.height <= holder.y + holder.height
  }
}
