import test_tabs { css, open_tab }
import ./player { draw_monday, open_with, try_out }

with test_tabs

test "a reload gives back no fuses, loses no work and doesn't undo an opening" {
  tab = open_tab("/")
  try_out(tab, ["Noodles", "Popcorn", "Arcade"])
  draw_monday(tab)
  tab.reload()
  expect tab.texts(css(".spares-left")) == ["6 spare fuses"]
  expect tab.texts(css(".rocker")) == ["dark", "off", "dark", "dark"]
  expect tab.is_visible("Your drawing fits 1 of 1 trial.")
  open_with(tab, ["Ices"])
  tab.reload()
  expect tab.texts(css(".score")) == ["A good night. 2 of 3 lanterns."]
}

test "two tabs share one notebook, and neither undoes or opens over the other's work" {
  (first, second) = (open_tab("/"), open_tab("/"))
  first.click("Add a cord")
  try_out(first, ["Noodles", "Popcorn", "Arcade"])
  first.click("Open the market")
  expect first.is_visible("Open up")
  try_out(second, ["Noodles", "Ices", "Popcorn"])
  expect not first.is_visible("Open up") and first.is_disabled("Undo")
  expect first.texts(css(".amps")) == ["11", "9"] and second.count(css(".box")) == 2
  expect first.texts(css(".spares-left")) == ["5 spare fuses"]
}

test "the page plays on when what's saved is damaged, or nothing can be saved" {
  tab = open_tab("/")
  tab.store(
    :local,
    "night-market.week",
    each("[", `{"nights":[{"night":"monday","switches":{"bits":255}}]}`),
  )
  tab.reload()
  tab.set_storage_full(each(false, true))
  try_out(tab, ["Ices"])
  expect tab.texts(css(".headline")) == ["Everything held at 6 A."]
}
