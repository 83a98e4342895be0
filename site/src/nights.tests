import ./lineup { Lineup }

test "a market has its night's size, each stall works alone, and each fuse matters" {
  night = Night.all[each(0..Night.all.size)]
  dealt = deal(night, each(1..=5))
  expect dealt.stalls.size == night.stalls and dealt.wiring.cords.size == night.cords
  for place in 0..night.stalls { expect dealt.supports(Lineup.only(place)) }
  for outlet in dealt.wiring.outlets() {
    var unfused = copy dealt.wiring
    unfused.set_rating(outlet, max_rating)
    expect dealt.mistake_in(unfused) is not none
  }
}

test "a number always gives the same market" (number: Int) {
  expect deal(:monday, number) == deal(:monday, number)
}

expect deal(:monday, 1) != deal(:monday, 2)
expect Night.friday.next() == Night.saturday and Night.saturday.next() is none
