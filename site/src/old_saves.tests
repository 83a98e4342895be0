// What the page does with a week that an earlier version saved, or is still saving in another tab.
// old_damage.tests has those that are damaged, and late_seals.tests those from before seals.
import test_tabs { BrowserTab, css, open_tab }
import ./nights { Night }
import ./player {
  choose_night, expect_at, listed, market_shown, open_muted, open_with, switched_on,
}
import ./progress { Progress }
import ./samples { played }
import ./stored { as_old_week, saved_week, snapshot_of, store_last_night, store_old_week }

with test_tabs

// This is how the first version saved a week. Wednesday is under way, and Thursday has been won
// with the last number that a market can have.
const first_week = `{"nights":[`
  + `{"night":"wednesday","number":1,`
  + `"moves":[{"lineup":{"bits":63},"is_tip":false},{"lineup":{"bits":26},"is_tip":true}],`
  + `"drawing":{"main_rating":30,"cords":[["a",{"source":"generator","rating":11}]],`
  + `"sockets":["a","a","generator","generator","a","generator"]},`
  + `"switches":{"bits":63},"opened_with":null,"best":0},`
  + `{"night":"thursday","number":4294967295,"moves":[],`
  + `"drawing":{"main_rating":18,"cords":[["a",{"source":"generator","rating":11}],`
  + `["b",{"source":"generator","rating":14}],["c",{"source":"b","rating":10}]],`
  + `"sockets":["b","c","a","c","c","a"]},`
  + `"switches":{"bits":14},"opened_with":{"bits":14},"best":3}]}`

test "a week that an earlier version saved carries on where it was left" {
  tab = open_tab("/")
  store_old_week(tab, first_week)
  store_last_night(tab, :wednesday)
  tab.reload()
  expect tab.texts(css(".rocker")) == ["dark", "dark", "lit", "lit", "dark", "lit"]
  expect tab.texts(css(".amps")) == ["15", "30"] and tab.texts(css(".fit")) == ["no", "yes"]
  expect tab.texts(css(".turn.tip")) == ["2"]
  expect tab.texts(css(".spares-left")) == ["7 spare fuses"]

  expect listed(tab, :thursday) == "3 of 3 lanterns"
  choose_night(tab, :thursday)
  expect tab.texts(css(".score")) == ["A perfect night! 3 of 3 lanterns."]
  expect tab.is_visible("These cords can't serve more than 22 visitors.")
  tab.click("Another Thursday")
  tab.reload()
  expect tab.texts(css(".stall .draw")) == ["4 A", "6 A", "7 A", "5 A", "3 A", "8 A"]
  expect tab.texts(css(".spares-left")) == ["12 spare fuses"]
}

// This is how the last version to keep the whole week under one key saved it.
const last_whole_week = `{"nights":[`
  + `{"night":"monday","number":2,"moves":[],"switches":{"bits":0},"seal":5,"best":3},`
  + `{"night":"wednesday","number":12,"moves":[{"lineup":{"bits":63},"is_tip":false}],`
  + `"drawing":{"main_rating":31,"cords":[],`
  + `"sockets":["generator","generator","generator","generator","generator","generator"]},`
  + `"switches":{"bits":63},"seal":null,"best":0}]}`

test "a week that was saved whole opens with nothing lost, and a move in one night keeps the rest" {
  tab = open_muted()
  store_old_week(tab, last_whole_week)
  for _ in 0..2 {
    tab.reload()
    expect not tab.screen().contains("couldn't be read")
    choose_night(tab, :monday)
    expect market_shown(tab) == "Monday Market 2"
    expect listed(tab, :monday) == "3 of 3 lanterns, seal of 5"
    choose_night(tab, :wednesday)
    expect market_shown(tab) == "Wednesday Market 12" and tab.texts(css(".amps")) == ["31"]
    expect tab.texts(css(".spares-left")) == ["9 spare fuses"]
    choose_night(tab, :tuesday)
    tab.click("Arcade")
  }
}

test "a tab of that version can't undo a move, and its prizes and its other nights still count" {
  tab = open_muted()
  tab.click("Power on")
  store_old_week(tab, last_whole_week)
  expect market_shown(tab) == "Monday Market 1" and tab.texts(css(".amps")) == ["8"]
  expect listed(tab, :monday) == "3 of 3 lanterns, seal of 5"
  choose_night(tab, :wednesday)
  expect market_shown(tab) == "Wednesday Market 12"
}

test "a tab that hasn't heard of that version's trial and score doesn't save over them" {
  tab = open_muted()
  newer = `{"nights":[{"night":"monday","moves":[{"lineup":{"bits":15},"is_tip":false}],"best":3}]}`
  store_old_week(tab, newer, is_heard: false)
  tab.click("Ices")
  tab.reload()
  expect tab.texts(css(".amps")) == ["15"] and tab.texts(css(".spares-left")) == ["6 spare fuses"]
  expect listed(tab, :monday) == "3 of 3 lanterns"
}

test "a move still counts if all that a tab has missed of that version's is in another night" {
  tab = open_muted()
  newer = `{"nights":[{"night":"friday","best":2}]}`
  store_old_week(tab, newer, is_heard: false)
  tab.click("Power on")
  expect tab.is_visible("That cost nothing. Can it take more?")
  tab.reload()
  expect tab.texts(css(".amps")) == ["8"] and listed(tab, :friday) == "2 of 3 lanterns"
}

test "an old week's score that nobody could win isn't shown, and doesn't hide a real one" {
  tab = open_muted()
  store_old_week(tab, `{"nights":[{"night":"monday","best":99}]}`)
  expect listed(tab, :monday) == "0 of 3 lanterns"
  choose_night(tab, :monday)
  open_with(tab, ["Ices"])
  expect listed(tab, :monday) == "1 of 3 lanterns"
}

// Every night is under way, and has a best score and a seal.
fn busy_old_week(last_night: Night) -> BrowserTab {
  tab = open_muted()
  store_old_week(tab, as_old_week(Night.all.map(played)))
  store_last_night(tab, last_night)
  tab
}

test "a link to an old week's game, or one to another market that gets no yes, changes nothing" {
  tab = busy_old_week(each(Night.monday, Night.wednesday))
  before = snapshot_of(tab)
  tab.visit("/?night=wednesday&market=1")
  expect tab.count(css("dialog")) == 0

  tab.visit("/?night=wednesday&market=12")
  expect tab.is_visible("Leave it")
  match each("cancel", "escape", "reload") {
    "cancel" => tab.click("Cancel")
    "escape" => tab.press("escape")
    else => tab.reload()
  }

  expect tab.count(css("dialog")) == 0 and snapshot_of(tab) == before
  expect_at(tab, "Wednesday Market 1", 1, 9)
}

test "after a yes, a link has changed only its own night of an old week, which keeps its prizes" {
  tab = busy_old_week(:monday)
  linked = Night.all[each(0..Night.all.size)]
  tab.visit("/?night={linked.name}&market=12")
  tab.click("Leave it")
  expect_at(tab, "{linked.label} Market 12", 0, linked.spares)
  for night in Night.all {
    was = played(night)
    afresh = Progress { night, number: 12, seal: was.seal, best: was.best }
    expect saved_week(tab).progress(night) == if night == linked { afresh } else { was }
  }
}

test "an old week's night that has only its market's number starts there" {
  tab = open_muted()
  store_old_week(tab, `{"nights":[{"night":"monday","number":3639}]}`)
  tab.reload()
  expect_at(tab, "Monday Market 3639", 0, 7)
  expect switched_on(tab) == [] and tab.count(css(".box")) == 1
}
