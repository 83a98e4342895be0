import test_tabs { css, open_tab }
import ./player { draw_monday }

test "Auntie sells a tip, won't sell it twice, and approves a right drawing for free"
    with test_tabs {
  tab = open_tab("/")
  tab.click("Ask Auntie")
  expect tab.has_text(css("q"), "wrong about Noodles, Popcorn and Arcade. I've put")
  expect tab.texts(css(".rocker")) == ["dark", "off", "dark", "dark"]
  expect tab.texts(css(".spares-left")) == ["5 spare fuses"]

  tab.click("Weaker fuse in Generator")
  expect tab.count(css("q")) == 0
  tab.click("Ask Auntie")
  expect tab.has_text(css("q"), "Read your own notebook!")

  draw_monday(tab)
  tab.click("Ask Auntie")
  expect tab.has_text(css("q"), "every blackout right")
  expect tab.texts(css(".spares-left")) == ["5 spare fuses"] and tab.texts(css(".amps")) == ["9"]
}
