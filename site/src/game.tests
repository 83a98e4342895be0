import ./samples { after_trials, chain, monday_trials, street }
import ./wiring { Rating }

fn sample(spares: Size) -> Game { Game(Market { stalls: street, wiring: chain() }, spares) }

test "a lineup that holds is free, a blackout takes a spare, and a repeat is ignored" {
  var game = sample(3)
  game.record(Lineup.of([0, 2]))
  expect game.spares == 3
  game.record(Lineup.of([0, 1]))
  game.record(Lineup.of([0, 1]))
  game.record(Lineup {})
  expect game.spares == 2 and game.notebook.size == 2
}

test "two blown fuses take two spares, or the last one, and then the trials are over" {
  var weak = chain()
  weak.set_rating(:generator, 6)
  var game = Game(Market { stalls: street, wiring: weak }, each(1, 2))
  game.record(Lineup.first(4))
  game.record(Lineup.only(0))
  expect game.spares == 0 and game.notebook.size == 1
  game.open(Lineup.only(0))
  expect game.is_over()
}

test "Auntie charges for news, and not for what the notebook says or for a drawing that's right" {
  var game = sample(5)
  expect game.ask_auntie() == Advice.remembers(Lineup.of([0, 1]))
  expect game.spares == 3
  expect game.ask_auntie() == Advice.reread(Lineup.of([0, 1]))
  game.redraw(chain())
  expect game.ask_auntie() == Advice.looks_right
  expect game.spares == 3
}

test "a tip can take the last two spares, even if it's a lineup that holds" {
  var game = sample(2)
  game.redraw(Wiring(4, 1))
  expect game.ask_auntie() == Advice.remembers(Lineup.only(3))
  expect game.spares == 0 and game.trial_of(Lineup.only(3))?.seen.blown == 0
}

test "Auntie gives no credit" {
  var game = sample(1)
  expect game.ask_auntie() is none
}

test "the market opens once, with the drawing as it was then" {
  var game = sample(3)
  game.open(Lineup {})
  expect not game.is_over()
  game.open(Lineup.only(0))
  game.redraw(chain())
  game.open(Lineup.of([0, 2, 3]))
  expect game.verdict?.lanterns() == 1
}

test "the opening calls a drawing proved just when Check does, and three lanterns then win the seal" (
  tried: List<u8>,
  cord_rating: Rating,
) {
  // The first of these notebooks proves the real wiring, and the other may.
  var game = after_trials(
    :monday,
    if each(true, false) { monday_trials } else { tried.map(bits => bits % 16) },
  )
  var drawing = copy game.drawing
  drawing.set_rating(:a, each(7, cord_rating))
  game.redraw(drawing)
  is_proved = game.check() == :proved
  expect game.seal() is none

  // Ices and Popcorn are the busiest lineup, and Ices alone isn't.
  lineup = each(Lineup.of([1, 2]), Lineup.only(1))
  game.open(lineup)
  expect game.was_proved == is_proved
  expect game.seal() == if is_proved and lineup.has(2) { some(game.spares) } else { none }
}
