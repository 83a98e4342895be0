import ./game { Game }
import ./nights { Night, deal }
import ./samples { after_trials, monday_trials, saturday_trials }

test "with the real wiring drawn, trying each suggestion proves it within the spares and 40 trials" {
  set_time_limit(120s)
  night = Night.all[each(0..Night.all.size)]
  var game = after_trials(night, [], number: each(1..=10))
  while game.check() is :in_doubt(lineup) {
    expect game.can_try(lineup)
    game.record(lineup)
  }

  expect game.check() == :proved and game.notebook.size <= 40
  expect game.notebook.sum(trial => trial.cost()) <= night.spares
}

test "the earliest trial that doesn't fit is named, whether it held or blew" {
  // Ices and Arcade hold, all four blow the cord, and Noodles, Ices and Popcorn blow the generator.
  var game = after_trials(:monday, [10, 15, 7])
  game.redraw(Wiring(4, 15))
  expect game.check() == :misfit(1, Lineup { bits: 15 })
  game.redraw(Wiring(4, 9))
  expect game.check() == :misfit(0, Lineup { bits: 10 })
}

test "a drawing fits with the wrong count of blown fuses, but a possible wiring has the right one" {
  // Both of Tuesday's cords blow, where a generator alone would blow once.
  var game = after_trials(:tuesday, [31])
  lone_generator = Wiring(5, 14)
  game.redraw(lone_generator)
  expect game.check() is :in_doubt(_)
  expect not game.evidence().allows(lone_generator)
}

test "a drawing can be proved with more cords than are buried" {
  var game = after_trials(:monday, monday_trials)
  var drawing = copy game.drawing
  drawing.add_cord(:b, 6)
  drawing.plug_in(:stall(1), :b)
  game.redraw(drawing)
  expect game.check() == :proved
}

test "Tuesday's drawing fits seven trials without its second cord, and isn't proved" {
  var game = after_trials(:tuesday, [11, 18, 21, 13, 6, 7, 14]), drawing = Wiring(5, 14)
  drawing.add_cord(:a, 10)
  for place in 0..3 { drawing.plug_in(:stall(place), :a) }
  game.redraw(drawing)
  expect game.check() is :in_doubt(Lineup { bits: 19 | 22 | 24..=31 })
}

test "Saturday's first market is one trial from being proved, and only seven lineups are in doubt" {
  var game = after_trials(:saturday, saturday_trials)
  in_doubt = Lineup.all(8).filter(it => find_rival(game.evidence(), game.drawing, [it]) is not none)
  expect in_doubt.map(lineup => Int(lineup.bits)) == [141, 142, 149, 150, 171, 172, 180]
  expect game.check() is :in_doubt(lineup) and in_doubt.has(lineup)
  game.record(Lineup { bits: 149 })
  expect game.check() == :proved and game.spares == 10
}

test "two markets that differ only in what's buried get the same answers" (tried: [Lineup; 3]) {
  var games = [3639, 15986].map(number => Game(deal(:monday, number), 7))
  expect games[0].market.wiring != games[1].market.wiring
  for lineup in tried.map(lineup => lineup.among(Lineup.first(4))) {
    if games[0].market.sighting(lineup) != games[1].market.sighting(lineup) { continue }
    for edit game in games { game.record(lineup) }
  }

  drawing = copy games[each(0, 1)].market.wiring
  for edit game in games { game.redraw(drawing) }
  expect games[0].check() == games[1].check()
}

// A search for the slowest notebooks found these. Their double blackouts rule out little until the
// last fuse. README.md has their times on the page.
test "the slowest notebooks that are known get their answers" {
  set_time_limit(60s)
  vague = after_trials(:saturday, [98, 9, 221, 33, 121, 115, 122, 231, 110, 124], number: 307)
  expect vague.check() is :in_doubt(_)
  terse = after_trials(:saturday, [180, 123, 168, 237, 167, 163, 173, 246, 242, 208], number: 7)
  expect terse.check() == :proved
}
