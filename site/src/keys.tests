import test_tabs { css, open_tab }

with test_tabs

test "the keys flip stalls, put the power on, and change the drawing" {
  tab = open_tab("/")
  for key in ["1", "0", "2", "4", "5", "p", "p", "c", "c", "ctrl+z"] { tab.press(key) }
  expect tab.texts(css(".amps")) == ["10"] and tab.count(css(".box")) == 2
  tab.press("ctrl+shift+z")
  expect tab.count(css(".box")) == 3
}

test "a digit flips no stall while a rating is typed or the help is open" {
  tab = open_tab("/")
  tab.press_in("Generator fuse, in amps", "3")
  tab.click("How to play")
  expect tab.is_visible("Three lanterns to win")
  tab.press("4")
  tab.click("Got it")
  expect not tab.is_checked("Popcorn") and not tab.is_checked("Arcade")
}

test "the help explains ranges, checking and the seal, and lists the key that checks" {
  tab = open_tab("/")
  tab.click("How to play")
  for term in ["range", "possible", "proved", "Check my drawing", "electrician's seal"] {
    expect tab.count(css(".help b", text: term)) == 1
  }

  tab.click("Keys")
  expect tab.has_text(css(".help details"), "Check my drawing")
}
