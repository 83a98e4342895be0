import test_tabs { css, open_tab }
import ./player {
  Deed, choose_night, draw_monday, market_shown, open_muted, open_with, perform, try_out,
}
import ./seal { listed }
import ./stored { set_storage, storage_of }

with test_tabs

test "a reload gives back no fuses, loses no work and doesn't undo an opening" {
  tab = open_tab("/")
  try_out(tab, ["Noodles", "Popcorn", "Arcade"])
  draw_monday(tab)
  tab.reload()
  expect tab.texts(css(".spares-left")) == ["6 spare fuses"]
  expect tab.texts(css(".rocker")) == ["dark", "off", "dark", "dark"]
  expect tab.is_visible("Your drawing fits 1 of 1 trial.")
  open_with(tab, ["Ices"])
  tab.reload()
  expect tab.texts(css(".score")) == ["A good night. 2 of 3 lanterns."]
}

test "two tabs share one notebook, and neither undoes or opens over the other's work" {
  (first, second) = (open_tab("/"), open_tab("/"))
  first.click("Add a cord")
  try_out(first, ["Noodles", "Popcorn", "Arcade"])
  first.click("Open the market")
  expect first.is_visible("Open up")
  try_out(second, ["Noodles", "Ices", "Popcorn"])
  expect not first.is_visible("Open up") and first.is_disabled("Undo")
  expect first.texts(css(".amps")) == ["11", "9"] and second.count(css(".box")) == 2
  expect first.texts(css(".spares-left")) == ["5 spare fuses"]
}

test "a tab that hasn't heard of another's trial and score doesn't save over them" {
  tab = open_muted()
  newer = `{"nights":[{"night":"monday","moves":[{"lineup":{"bits":15},"is_tip":false}],"best":3}]}`
  tab.store(:local, "night-market.week", newer, is_heard: false)
  tab.click("Ices")
  tab.reload()
  expect tab.texts(css(".amps")) == ["15"] and tab.texts(css(".spares-left")) == ["6 spare fuses"]
  tab.click("Monday: choose a night")
  expect tab.is_visible("Monday, 3 of 3 lanterns")
}

test "no move in a tab that's behind saves over what it missed, and each makes it catch up" {
  set_time_limit(120s)
  (ahead, behind) = (open_muted(browser: "elsewhere"), open_muted())
  for tab in [ahead, behind] { tab.click("Add a cord") }

  // Each deed has a turn at being missed, and a turn at coming next.
  turn = each(0..Deed.all.size)
  perform(ahead, Deed.all.reversed()[turn])
  newer = storage_of(ahead)
  set_storage(behind, newer, is_heard: false)
  perform(behind, Deed.all[turn])

  expect storage_of(behind) == newer
  ahead.reload()
  expect behind.screen() == ahead.screen()
}

test "a move still counts if all that a tab has missed is in another night" {
  tab = open_muted()
  newer = `{"nights":[{"night":"friday","best":2}]}`
  tab.store(:local, "night-market.week", newer, is_heard: false)
  tab.click("Power on")
  expect tab.is_visible("That cost nothing. Can it take more?")
  tab.reload()
  tab.click("Monday: choose a night")
  expect tab.texts(css(".amps")) == ["8"] and tab.is_visible("Friday, 2 of 3 lanterns")
}

test "a tab whose saves have begun to fail isn't taken for one that's behind" {
  tab = open_muted()
  tab.click("Power on")
  tab.set_storage_full(true)
  try_out(tab, ["Ices"])
  try_out(tab, ["Noodles"])
  expect tab.texts(css(".amps")) == ["2", "6", "8"]
  perform(tab, :deal)
  tab.set_storage_full(false)
  try_out(tab, ["Noodles"])
  tab.reload()
  expect tab.texts(css(".amps")) == ["3"]
}

test "a notice says that saves are failing, until any night's move has saved them all" {
  tab = open_muted()
  warning = "Your changes couldn't be saved on this device."
  tab.set_storage_full(true)
  tab.click("Power on")
  choose_night(tab, :tuesday)
  expect tab.is_visible(warning)
  tab.set_storage_full(false)
  tab.click("Arcade")
  expect not tab.is_visible(warning)
  tab.reload()
  choose_night(tab, :monday)
  expect tab.texts(css(".amps")) == ["8"]
}

test "a move that couldn't be saved gives way to another tab's later one in that night" {
  (tab, other) = (open_muted(), open_muted(browser: "elsewhere"))
  tab.set_storage_full(true)
  tab.click("Power on")
  choose_night(tab, :tuesday)
  tab.set_storage_full(false)
  try_out(other, ["Ices"])
  set_storage(tab, storage_of(other), is_heard: each(true, false))
  tab.click("Arcade")
  choose_night(tab, :monday)
  expect tab.texts(css(".amps")) == ["6"]
}

test "the page plays on when what's saved is damaged, or nothing can be saved" {
  tab = open_tab("/")
  tab.store(
    :local,
    "night-market.week",
    each("[", `{"nights":[{"night":"monday","switches":{"bits":255}}]}`),
  )
  tab.reload()
  tab.set_storage_full(each(false, true))
  try_out(tab, ["Ices"])
  expect tab.texts(css(".headline")) == ["Everything held at 6 A."]
}

// This is how the first version saved a week. Wednesday is under way, and Thursday has been won
// with the last number that a market can have.
const old_week = `{"nights":[`
  + `{"night":"wednesday","number":1,`
  + `"moves":[{"lineup":{"bits":63},"is_tip":false},{"lineup":{"bits":26},"is_tip":true}],`
  + `"drawing":{"main_rating":30,"cords":[["a",{"source":"generator","rating":11}]],`
  + `"sockets":["a","a","generator","generator","a","generator"]},`
  + `"switches":{"bits":63},"opened_with":null,"best":0},`
  + `{"night":"thursday","number":4294967295,"moves":[],`
  + `"drawing":{"main_rating":18,"cords":[["a",{"source":"generator","rating":11}],`
  + `["b",{"source":"generator","rating":14}],["c",{"source":"b","rating":10}]],`
  + `"sockets":["b","c","a","c","c","a"]},`
  + `"switches":{"bits":14},"opened_with":{"bits":14},"best":3}]}`

test "a week that an earlier version saved carries on where it was left" {
  tab = open_tab("/")
  tab.store(:local, "night-market.week", old_week)
  tab.store(:local, "night-market.night", `"wednesday"`)
  tab.reload()
  expect tab.texts(css(".rocker")) == ["dark", "dark", "lit", "lit", "dark", "lit"]
  expect tab.texts(css(".amps")) == ["15", "30"] and tab.texts(css(".fit")) == ["no", "yes"]
  expect tab.texts(css(".turn.tip")) == ["2"]
  expect tab.texts(css(".spares-left")) == ["7 spare fuses"]

  tab.click("Wednesday: choose a night")
  tab.click("Thursday, 3 of 3 lanterns")
  expect tab.texts(css(".score")) == ["A perfect night! 3 of 3 lanterns."]
  expect tab.is_visible("These cords can't serve more than 22 visitors.")
  tab.click("Another Thursday")
  tab.reload()
  expect tab.texts(css(".stall .draw")) == ["4 A", "6 A", "7 A", "5 A", "3 A", "8 A"]
  expect tab.texts(css(".spares-left")) == ["12 spare fuses"]
}

// This is how the last version to keep the whole week under one key saved it.
const last_whole_week = `{"nights":[`
  + `{"night":"monday","number":2,"moves":[],"switches":{"bits":0},"seal":5,"best":3},`
  + `{"night":"wednesday","number":12,"moves":[{"lineup":{"bits":63},"is_tip":false}],`
  + `"drawing":{"main_rating":31,"cords":[],`
  + `"sockets":["generator","generator","generator","generator","generator","generator"]},`
  + `"switches":{"bits":63},"seal":null,"best":0}]}`

test "a week that was saved whole opens with nothing lost, and a move in one night keeps the rest" {
  tab = open_muted()
  tab.store(:local, "night-market.week", last_whole_week)
  for _ in 0..2 {
    tab.reload()
    expect not tab.screen().contains("couldn't be read")
    choose_night(tab, :monday)
    expect market_shown(tab) == "Monday Market 2"
    expect listed(tab, "Monday") == "3 of 3 lanterns, seal of 5"
    choose_night(tab, :wednesday)
    expect market_shown(tab) == "Wednesday Market 12" and tab.texts(css(".amps")) == ["31"]
    expect tab.texts(css(".spares-left")) == ["9 spare fuses"]
    choose_night(tab, :tuesday)
    tab.click("Arcade")
  }
}

test "a tab of that version can't undo a move, and its prizes and its other nights still count" {
  tab = open_muted()
  tab.click("Power on")
  tab.store(:local, "night-market.week", last_whole_week)
  expect market_shown(tab) == "Monday Market 1" and tab.texts(css(".amps")) == ["8"]
  expect listed(tab, "Monday") == "3 of 3 lanterns, seal of 5"
  choose_night(tab, :wednesday)
  expect market_shown(tab) == "Wednesday Market 12"
}

test "a trial and a tip are each saved at once, so a reload doesn't refund them" {
  tab = open_tab("/")
  tab.click("Ask Auntie")
  tab.reload()
  expect tab.texts(css(".spares-left")) == ["5 spare fuses"]
  try_out(tab, ["Noodles", "Ices", "Popcorn"])
  tab.reload()
  expect tab.texts(css(".spares-left")) == ["4 spare fuses"]
}

test "a saved score that nobody could win isn't shown, and doesn't hide a real one" {
  tab = open_muted()
  tab.store(:local, "night-market.week", `{"nights":[{"night":"monday","best":99}]}`)
  tab.click("Monday: choose a night")
  tab.click("Monday, 0 of 3 lanterns")
  open_with(tab, ["Ices"])
  tab.click("Monday: choose a night")
  expect tab.is_visible("Monday, 1 of 3 lanterns")
}
