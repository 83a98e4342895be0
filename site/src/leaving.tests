import test_tabs { css }
import ./player { Deed, ask_to_deal, open_muted, perform, try_out }

with test_tabs

test "a yes to leaving one market doesn't throw out the next, which another tab has begun" {
  (first, second) = (open_muted(), open_muted())
  try_out(first, ["Ices"])
  ask_to_deal(first)
  expect first.is_visible("Leave it")
  ask_to_deal(second)
  second.click("Leave it")
  try_out(second, ["Noodles"])
  expect not first.is_visible("Leave it") and first.texts(css(".amps")) == ["3"]
}

test "whatever another tab does to the night, no question is left up about how it was" {
  (first, second) = (open_muted(), open_muted())
  first.click("Add a cord")
  if each(true, false) { first.click("Open the market") } else { ask_to_deal(first) }
  expect first.count(css("dialog")) == 1
  perform(second, each(Deed.all))
  expect first.count(css("dialog")) == 0
}
