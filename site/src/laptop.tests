// What a small laptop has in view at once.
import test_tabs { BrowserTab, css }
import ./nights { Night, deal }
import ./player { check_drawing, move_plug, open_with, perform, plug_of }
import ./progress { Progress }
import ./samples { after_trials, longest_answer, with_all_tried }
import ./screens { Screen, expect_in_view, expect_inside, expect_uncovered, open_both_ways }
import ./stored { load, load_game }
import ./trees { tangle }

with test_tabs

// The toolbar sticks to the foot of the window, where it could cover these parts.
fn expect_clear_of_toolbar(tab: BrowserTab, parts: Str, count: Int) {
  expect_in_view(tab, :laptop, "{parts}, .toolbar", count + 1)
}

fn expect_drawing_in_view(tab: BrowserTab, stalls: Int, fuses: Int) {
  expect_clear_of_toolbar(tab, ".lever, .stall, .box, .checker", 2 + stalls + fuses)
}

// The results come first, and may have to be scrolled past.
fn expect_wiring_in_view(tab: BrowserTab, stalls: Int, fuses: Int) {
  tab.scroll_by(css(".street"), 0, 1000)
  expect_clear_of_toolbar(tab, ".stall, .box", stalls + fuses)
}

test "Friday's chain of three cords is in view with the stalls, drawn and dug up" {
  set_time_limit(120s)
  tab = open_both_ways(:laptop)
  load(tab, Progress { night: :friday })
  for _ in 0..3 { tab.click("Add a cord") }
  move_plug(tab, "Cord B", "Cord A")
  move_plug(tab, "Cord C", "Cord B")
  expect_drawing_in_view(tab, 7, 4)
  open_with(tab, ["Ices"])
  expect_wiring_in_view(tab, 7, 4)
}

test "Saturday's real wiring is in view with the stalls, drawn and dug up" {
  set_time_limit(120s)
  tab = open_both_ways(:laptop)
  load(tab, Progress { night: :saturday, drawing: deal(:saturday, 1).wiring })
  expect_drawing_in_view(tab, 8, 5)
  open_with(tab, ["Ices"])
  expect_wiring_in_view(tab, 8, 5)
}

// The height of each label and control, which mustn't be shrunk to make room.
fn sizes(tab: BrowserTab) -> List<F64> {
  labels = ".lever, .name, .draw, .crowd, .title, .load, .range, .diagram :is(button, input)"
  tab.bounding_boxes(css(labels)).map(box => box.height.round())
}

test "on any night, a drawing up to three cords deep is all in view, uncovered and at full size" {
  set_time_limit(240s)
  tangles = List.filled_by(40, seed => tangle(seed))
  drawings = Night.all.map(night => (night, deal(night, 2).wiring)) + [1, 2, 3].flat_map(depth => {
    that_deep = tangles.filter(it => it.distance(it.farthest_first()[0]) == depth)
    that_deep[..depth].map(drawing => (Night.saturday, drawing))
  })

  tab = open_both_ways(:laptop)
  for (night, drawing) in drawings {
    load(tab, with_all_tried(night, drawing))
    tab.resize(Screen.laptop.width, 1200)
    full_size = sizes(tab)
    tab.resize(Screen.laptop.width, Screen.laptop.height)
    expect sizes(tab) == full_size
    _ = check_drawing(tab)
    expect_drawing_in_view(tab, night.stalls, drawing.outlets().size)
    expect_clear_of_toolbar(
      tab,
      ".title, .load, .range, .stepper",
      tab.count(css(".load")) + 3 * drawing.outlets().size,
    )
    expect_inside(tab, ".range", ".box")
    expect_clear_of_toolbar(tab, ".name, .draw, .crowd, .rocker", 4 * night.stalls)
    for cord, _ in drawing.cords {
      for target in [plug_of(cord.label), "Remove {cord.label}"] { expect_uncovered(tab, target) }
    }

    perform(tab, :open)
    expect_wiring_in_view(tab, night.stalls, night.cords + 1)
    tab.click("Your drawing")
    expect_wiring_in_view(tab, night.stalls, drawing.outlets().size)
  }
}

test "the longest answer fits beside the generator" {
  tab = open_both_ways(:laptop)
  load_game(tab, :saturday, longest_answer())
  expect check_drawing(tab).ends_with("Ices, Arcade, Noodles, Karaoke and Goldfish.")
  expect_drawing_in_view(tab, 8, 1)
  expect_inside(tab, ".answer", ".checker")
}

test "the seal adds no line to the results, on the night whose buttons are widest" {
  set_time_limit(120s)
  var game = after_trials(:wednesday, [])
  while game.check() is :in_doubt(lineup) { game.record(lineup) }
  game.open(game.market.busiest())
  tab = open_both_ways(:laptop)
  load_game(tab, :wednesday, game)
  expect tab.count(css(".proof .seal")) == 1
  expect tab.bounding_box(css(".results .top")).height
    == tab.bounding_box("Another Wednesday").height
  expect_clear_of_toolbar(tab, ".score, .proof, .prize, .stall, .box", 2 + 3 + 6 + 3)
}
