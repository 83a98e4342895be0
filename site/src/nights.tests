import ./game { Game }
import ./lineup { Lineup }
import ./market { Sighting }
import ./model

test "a market has its night's size, each stall works alone, and each fuse matters" {
  night = Night.all[each(0..Night.all.size)]
  dealt = deal(night, each(1..=5))
  expect dealt.stalls.size == night.stalls and dealt.wiring.cords.size == night.cords
  for place in 0..night.stalls { expect dealt.supports(Lineup.only(place)) }
  for outlet in dealt.wiring.outlets() {
    var unfused = copy dealt.wiring
    unfused.set_rating(outlet, max_rating)
    expect dealt.mistake_in(unfused) is not none
  }
}

// Plays the night by the game's own rules, knowing only the stalls and what the notebook says.
fn expect_solvable(night: Night, number: u32) {
  dealt = deal(night, number)
  var played = Game(dealt, night.spares)
  found = survey(dealt.stalls, lineup => {
    if lineup.is_empty() { return Sighting { dark: lineup, blown: 0 } }
    played.record(lineup)
    played.trial_of(lineup)?.seen else panic("the spares ran out")
  }) else panic("the survey drew nothing")

  expect played.spares >= 3
  played.redraw(found.drawing)
  drawn = Market { stalls: dealt.stalls, wiring: found.drawing }
  played.open(drawn.busiest())
  expect played.verdict?.lanterns() == 3

  // The depth has to show in the blackouts, and not only once the cords are dug up.
  expect model.depth(dealt.wiring) == night.depth and model.depth(found.drawing) == night.depth
}

test "each night's first markets have its depth, and can be won with three spares left" {
  expect_solvable(Night.all[each(0..Night.all.size)], u32(each(1..=10)))
}

test "any market has its night's depth, and can be won with three spares left" (
  night: Night,
  number: u32,
) {
  expect_solvable(night, number)
}

test "a number always gives the same market" (number: Int) {
  expect deal(:monday, number) == deal(:monday, number)
}

expect deal(:monday, 1) != deal(:monday, 2)
expect Night.friday.next() == Night.saturday and Night.saturday.next() is none
