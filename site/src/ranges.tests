import random
import test_tabs { BrowserTab, css }
import ./game { Trial }
import ./lineup { Lineup }
import ./market { Market }
import ./model
import ./player { draw_monday, open_muted, open_with, set_fuse, try_all, try_out }
import ./stalls { Stall }
import ./trees { any_wiring }

test "a fuse's range has just the ratings that fit, when the model tries all 99" {
  var rng = random.new(each(0..200))

  // Some streets draw more than any fuse carries.
  most = [2, 9, 60][rng.below(3)]
  stalls = List.filled_by(8, _ => Stall { trade: :tea, draw: u8(rng.between(1, most)), crowd: 1 })
  real = Market { stalls, wiring: any_wiring(stalls, rng.below(5), edit rng) }
  trials = rng.sample(Lineup.all(8), rng.below(12))
    .map(lineup => Trial { lineup, seen: model.sighting(real, lineup), is_tip: false })

  var drawing = copy real.wiring
  if rng.below(2) == 0 {
    drawing.set_rating(Outlet.all[rng.below(5)], rng.between(1, 20))
  }

  for outlet in drawing.outlets() {
    found = fitting_ratings(Evidence { stalls, cords: 4, trials }, drawing, outlet)
    for rating in 1..=max_rating {
      var wiring = copy drawing
      wiring.set_rating(outlet, rating)
      drawn = Market { stalls, wiring }
      fits = trials.all(trial => model.sighting(drawn, trial.lineup).dark == trial.seen.dark)
      expect fits == (found is some(range) and range.lowest <= rating <= range.highest)
    }
  }
}

fn shown(tab: BrowserTab) -> List<Text> { tab.texts(css(".range")) }

test "each fuse shows its range from the first trial, and follows the notebook and the drawing"
    with test_tabs {
  set_time_limit(120s)
  tab = open_muted()
  expect shown(tab) == []
  try_all(tab)
  expect shown(tab) == ["no rating fits"]
  draw_monday(tab)
  expect shown(tab) == ["fits 6 to 99", "fits 1 to 8"]
  try_out(tab, ["Ices", "Arcade"])
  try_out(tab, ["Popcorn", "Arcade"])
  expect shown(tab) == ["fits 10 to 99", "fits 7 to 8"]
  try_out(tab, ["Noodles", "Ices", "Popcorn"])
  expect shown(tab) == ["fits 10 alone", "fits 7 to 8"]

  set_fuse(tab, "Cord A", "9")
  expect shown(tab) == ["no rating fits", "fits 7 to 8"]
  tab.click("Undo")
  expect shown(tab) == ["fits 10 alone", "fits 7 to 8"]
  open_with(tab, ["Ices"])
  expect shown(tab) == []
}
