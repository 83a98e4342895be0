// The seals of an earlier version's save, which may be from before there were any.
import test_tabs { BrowserTab, css, wait }
import ./player { expect_at, listed, open_muted, open_with, outcome, sealed }
import ./samples { after_trials, monday_trials }
import ./stored { as_old_week, old_week_of, store_last_night, store_old_week }

with test_tabs

const seal_of_5 = "3 of 3 lanterns, seal of 5"

// Monday's four trials and its real wiring, as the page saved them before there were seals.
const old_monday = `{"night":"monday","number":1,"moves":[`
  + `{"lineup":{"bits":15},"is_tip":false},{"lineup":{"bits":10},"is_tip":false},`
  + `{"lineup":{"bits":12},"is_tip":false},{"lineup":{"bits":7},"is_tip":false}],`
  + `"drawing":{"main_rating":10,"cords":[["a",{"source":"generator","rating":7}]],`
  + `"sockets":["a","generator","a","a"]},"switches":{"bits":6},`

fn open_old_monday(monday: Str, last_night: Night = :monday) -> BrowserTab {
  tab = open_muted()
  store_old_week(tab, old_week_of([monday]))
  store_last_night(tab, last_night)
  tab.reload()
  wait(1s)
  tab
}

test "a market that was opened before there were seals has its seal, and keeps it" {
  tab = open_old_monday(old_monday + `"opened_with":{"bits":6},"best":3}`)
  expect outcome(tab) == sealed(5) and listed(tab, :monday) == seal_of_5
  tab.click("Another Monday")
  tab.reload()
  expect listed(tab, :monday) == seal_of_5
}

test "such a seal is listed without a visit to its night, and none is if it wasn't proved" {
  is_proved = each(true, false)
  trials = if is_proved { old_monday } else { old_monday.replace(`"bits":7`, `"bits":1`) }
  tab = open_old_monday(trials + `"opened_with":{"bits":6},"best":3}`, last_night: :friday)
  for _ in 0..2 {
    expect listed(tab, :monday) == if is_proved { seal_of_5 } else { "3 of 3 lanterns" }
    tab.press("1")
  }
}

test "a link keeps the seal of a market that was opened before there were seals" {
  var game = after_trials(:monday, monday_trials)
  game.open(game.market.busiest())
  old_win = Progress {
    ..Progress { night: :monday }.updated(game, game.market.busiest()),
    seal: SavedSeal {},
  }

  tab = open_muted()
  tab.visit("/?night=friday&market=1")
  store_old_week(tab, as_old_week([old_win]))
  tab.visit("/?night=monday&market=7")
  expect_at(tab, "Monday Market 7", 0, 7)
  expect listed(tab, :monday) == seal_of_5
}

test "a night keeps the higher of an old week's seal and a new one" {
  (saved, kept) = each((0, 5), (4, 5), (6, 6), (7, 7))
  tab = open_old_monday(old_monday + `"seal":` + "{saved}" + `,"best":3}`)
  expect listed(tab, :monday) == "3 of 3 lanterns, seal of {saved}"
  open_with(tab, ["Ices", "Popcorn"])
  expect outcome(tab) == sealed(5)
  tab.click("Another Monday")
  expect listed(tab, :monday) == "3 of 3 lanterns, seal of {kept}"
}

test "an old week's seal that nobody could win counts as none, and costs the night nothing" {
  seal = each("8", "-1", "2.5", "1e99", `"x"`, "[]", "null")
  tab = open_old_monday(old_monday + `"seal":` + seal + `,"best":2}`)
  expect listed(tab, :monday) == "2 of 3 lanterns" and tab.count(css(".amps")) == 4
  open_with(tab, ["Ices", "Popcorn"])
  expect listed(tab, :monday) == seal_of_5
}
