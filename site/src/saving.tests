// What the page writes to the browser's storage, and what it does if the browser refuses.
import test_tabs { css, open_tab }
import ./player { choose_night, open_muted, open_with, perform, try_out }
import ./samples { after_trials, monday_trials }
import ./stored { key_of, load_game, set_storage, storage_of }

with test_tabs

// Players' saves already have these names and texts, so they're spelled out here.
test "a win over a damaged save writes its game, its prizes and the damage that's been told of" {
  tab = open_muted()
  load_game(tab, :monday, after_trials(:monday, monday_trials))
  tab.store(:local, key_of(:friday), "[")
  open_with(tab, ["Ices", "Popcorn"])
  game = `{"night":"monday","number":1,"moves":[`
    + `{"lineup":{"bits":15},"is_tip":false},{"lineup":{"bits":10},"is_tip":false},`
    + `{"lineup":{"bits":12},"is_tip":false},{"lineup":{"bits":7},"is_tip":false}],`
    + `"drawing":{"main_rating":10,"cords":[["a",{"source":"generator","rating":7}]],`
    + `"sockets":["a","generator","a","a"]},`
    + `"switches":{"bits":6},"opened_with":{"bits":6},"seal":5,"best":3}`

  expect storage_of(tab).map((key, text) => "{key} = {text}").sorted() == [
    "night-market.muted = true",
    "night-market.week.friday = [",
    "night-market.week.friday.told = [",
    "night-market.week.monday = {game}",
    "night-market.week.monday.lanterns.3 = won",
    "night-market.week.monday.seal.5 = won",
    "night-market.week.unread = [",
  ]
}

test "a tab whose saves have begun to fail isn't taken for one that's behind" {
  tab = open_muted()
  tab.click("Power on")
  tab.set_storage_full(true)
  try_out(tab, ["Ices"])
  try_out(tab, ["Noodles"])
  expect tab.texts(css(".amps")) == ["2", "6", "8"]
  perform(tab, :deal)
  tab.set_storage_full(false)
  try_out(tab, ["Noodles"])
  tab.reload()
  expect tab.texts(css(".amps")) == ["3"]
}

test "a notice says that saves are failing, until any night's move has saved them all" {
  tab = open_muted()
  warning = "Your changes couldn't be saved on this device."
  tab.set_storage_full(true)
  tab.click("Power on")
  choose_night(tab, :tuesday)
  expect tab.is_visible(warning)
  tab.set_storage_full(false)
  tab.click("Arcade")
  expect not tab.is_visible(warning)
  tab.reload()
  choose_night(tab, :monday)
  expect tab.texts(css(".amps")) == ["8"]
}

test "a move that couldn't be saved gives way to another tab's later one in that night" {
  (tab, other) = (open_muted(), open_muted(browser: "elsewhere"))
  tab.set_storage_full(true)
  tab.click("Power on")
  choose_night(tab, :tuesday)
  tab.set_storage_full(false)
  try_out(other, ["Ices"])
  set_storage(tab, storage_of(other), is_heard: each(true, false))
  tab.click("Arcade")
  choose_night(tab, :monday)
  expect tab.texts(css(".amps")) == ["6"]
}

test "the page plays on when what's saved is damaged, or nothing can be saved" {
  tab = open_tab("/")
  tab.store(:local, key_of(:monday), each("[", `{"night":"monday","switches":{"bits":255}}`))
  tab.reload()
  tab.set_storage_full(each(false, true))
  try_out(tab, ["Ices"])
  expect tab.texts(css(".headline")) == ["Everything held at 6 A."]
}
