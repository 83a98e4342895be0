// Two tabs that take turns. In races.tests they act at the same moment.
import test_tabs { css, open_tab }
import ./lineup { Lineup }
import ./player { Deed, choose_night, listed, market_shown, open_muted, perform, try_out }
import ./progress { Move, Progress }
import ./stored { set_storage, storage_of, store_nights }

with test_tabs

test "two tabs share one notebook, and neither undoes or opens over the other's work" {
  (first, second) = (open_tab("/"), open_tab("/"))
  first.click("Add a cord")
  try_out(first, ["Noodles", "Popcorn", "Arcade"])
  first.click("Open the market")
  expect first.is_visible("Open up")
  try_out(second, ["Noodles", "Ices", "Popcorn"])
  expect not first.is_visible("Open up") and first.is_disabled("Undo")
  expect first.texts(css(".amps")) == ["11", "9"] and second.count(css(".box")) == 2
  expect first.texts(css(".spares-left")) == ["5 spare fuses"]
}

test "a tab that hasn't heard of another's trial and score doesn't save over them" {
  tab = open_muted()
  moves: List<Move> = [Move { lineup: Lineup.first(4), is_tip: false }]
  store_nights(tab, [Progress { night: :monday, moves, best: 3 }], is_heard: false)
  tab.click("Ices")
  tab.reload()
  expect tab.texts(css(".amps")) == ["15"] and tab.texts(css(".spares-left")) == ["6 spare fuses"]
  expect listed(tab, :monday) == "3 of 3 lanterns"
}

test "no move in a tab that's behind saves over what it missed, and each makes it catch up" {
  set_time_limit(120s)
  (ahead, behind) = (open_muted(browser: "elsewhere"), open_muted())
  for tab in [ahead, behind] { tab.click("Add a cord") }

  // Each deed has a turn at being missed, and a turn at coming next.
  turn = each(0..Deed.all.size)
  perform(ahead, Deed.all.reversed()[turn])
  newer = storage_of(ahead)
  set_storage(behind, newer, is_heard: false)
  perform(behind, Deed.all[turn])

  expect storage_of(behind) == newer
  ahead.reload()
  expect behind.screen() == ahead.screen()
}

test "a move still counts if all that a tab has missed is in another night" {
  tab = open_muted()
  store_nights(tab, [Progress { night: :friday, best: 2 }], is_heard: false)
  tab.click("Power on")
  expect tab.is_visible("That cost nothing. Can it take more?")
  tab.reload()
  expect tab.texts(css(".amps")) == ["8"] and listed(tab, :friday) == "2 of 3 lanterns"
}

test "a reload stays in the night that its tab played or chose, and a new tab opens in the latest" {
  (first, second) = (open_muted(), open_muted())
  if each(true, false) { first.click("Ices") } else { first.visit("/?night=monday&market=1") }
  second.visit("/?night=wednesday&market=12")
  for tab in [first, second] { tab.reload() }
  expect [first, second, open_muted()].map(market_shown)
    == ["Monday Market 1", "Wednesday Market 12", "Wednesday Market 12"]
}

test "picking the night that's showing keeps a tab there, and doesn't change where a new one opens" {
  (first, second) = (open_muted(), open_muted())
  choose_night(second, :wednesday)
  choose_night(first, :monday)
  first.reload()
  expect [first, open_muted()].map(market_shown) == ["Monday Market 1", "Wednesday Market 1"]
}
