import test_tabs { css, open_tab }
import ./player { ask_to_deal, try_out }

with test_tabs

test "a yes to leaving one market doesn't throw out the next, which another tab has begun" {
  (first, second) = (open_tab("/"), open_tab("/"))
  try_out(first, ["Ices"])
  ask_to_deal(first)
  expect first.is_visible("Leave it")
  ask_to_deal(second)
  second.click("Leave it")
  try_out(second, ["Noodles"])
  expect not first.is_visible("Leave it") and first.texts(css(".amps")) == ["3"]
}
