// What a reload brings back.
import test_tabs { css, open_tab }
import ./player { choose_night, draw_monday, listed, open_muted, open_with, try_out }
import ./stored { store_nights }

with test_tabs

test "a reload gives back no fuses, loses no work and doesn't undo an opening" {
  tab = open_tab("/")
  try_out(tab, ["Noodles", "Popcorn", "Arcade"])
  draw_monday(tab)
  tab.reload()
  expect tab.texts(css(".spares-left")) == ["6 spare fuses"]
  expect tab.texts(css(".rocker")) == ["dark", "off", "dark", "dark"]
  expect tab.is_visible("Your drawing fits 1 of 1 trial.")
  open_with(tab, ["Ices"])
  tab.reload()
  expect tab.texts(css(".score")) == ["A good night. 2 of 3 lanterns."]
}

test "a trial and a tip are each saved at once, so a reload doesn't refund them" {
  tab = open_tab("/")
  tab.click("Ask Auntie")
  tab.reload()
  expect tab.texts(css(".spares-left")) == ["5 spare fuses"]
  try_out(tab, ["Noodles", "Ices", "Popcorn"])
  tab.reload()
  expect tab.texts(css(".spares-left")) == ["4 spare fuses"]
}

test "a saved score that nobody could win isn't shown, and doesn't hide a real one" {
  tab = open_muted()
  store_nights(tab, [Progress { night: :monday, best: 99 }])
  expect listed(tab, :monday) == "0 of 3 lanterns"
  choose_night(tab, :monday)
  open_with(tab, ["Ices"])
  expect listed(tab, :monday) == "1 of 3 lanterns"
}
