import test_tabs { css, open_tab }
import ./player { pick }

test "the drawing starts with every stall on the generator, and carries what's switched on"
    with test_tabs {
  tab = open_tab("/")
  expect tab.count(css(".cable.outlet-generator")) == 4 and tab.count(css(".box")) == 1
  pick(tab, ["Noodles", "Popcorn", "Arcade"])
  expect tab.texts(css(".box .load")) == ["9 A would hold"]
  expect tab.count(css(".cable.live")) == 3
}
