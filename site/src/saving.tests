// What the page writes to the browser's storage.
import test_tabs
import ./player { open_muted, open_with }
import ./samples { after_trials, monday_trials }
import ./stored { key_of, load_game, storage_of }

with test_tabs

// Players' saves already have these names and texts, so they're spelled out here.
test "a win over a damaged save writes its game, its prizes and the damage that's been told of" {
  tab = open_muted()
  load_game(tab, :monday, after_trials(:monday, monday_trials))
  tab.store(:local, key_of(:friday), "[")
  open_with(tab, ["Ices", "Popcorn"])
  game = `{"night":"monday","number":1,"moves":[`
    + `{"lineup":{"bits":15},"is_tip":false},{"lineup":{"bits":10},"is_tip":false},`
    + `{"lineup":{"bits":12},"is_tip":false},{"lineup":{"bits":7},"is_tip":false}],`
    + `"drawing":{"main_rating":10,"cords":[["a",{"source":"generator","rating":7}]],`
    + `"sockets":["a","generator","a","a"]},`
    + `"switches":{"bits":6},"opened_with":{"bits":6},"seal":5,"best":3}`

  expect storage_of(tab).map((key, text) => "{key} = {text}").sorted() == [
    "night-market.muted = true",
    "night-market.week.friday = [",
    "night-market.week.friday.told = [",
    "night-market.week.monday = {game}",
    "night-market.week.monday.lanterns.3 = won",
    "night-market.week.monday.seal.5 = won",
    "night-market.week.unread = [",
  ]
}
