import ./samples { street }

// The first two stalls, of 3 A and 4 A, share a cord. The others draw 5 A and 2 A.
fn outcome(cord: Size, main: Size, places: [Place]) -> Outcome {
  fuses = [
    Fuse { rating: cord, stalls: Lineup.of([0, 1]) },
    Fuse { rating: main, stalls: Lineup.first(4) },
  ]
  power_up(street, fuses, Lineup.of(places))
}

test "a fuse holds at its rating, and blows one amp over it" {
  expect outcome(7, 20, [0, 1]).dark.is_empty()
  expect outcome(6, 20, [0, 1]).dark.places() == [0, 1]
}

test "a far fuse that blows saves the one behind it" {
  found = outcome(6, 7, [0, 1, 2, 3])
  expect found.dark.places() == [0, 1] and found.blown_count() == 1
  expect found.readings.map(reading => reading.load) == [7, 7]
}

test "both blow if what's left is still too much" {
  found = outcome(6, 6, [0, 1, 2, 3])
  expect found.dark.places() == [0, 1, 2, 3] and found.blown_count() == 2
}

test "a stall that's switched off doesn't go dark" {
  expect outcome(6, 7, [0, 2]).dark.places() == [0, 2]
  expect outcome(0, 0, []).blown_count() == 0
}
