import ./market { Market }
import ./samples { chain, street }

test "a chain of cords is worked out, and every fuse that it took is counted" {
  // At most 10 A get past the cords, so the second of these main fuses never blows.
  var real = chain()
  real.set_rating(:generator, each(9, max_rating))
  buried = Market { stalls: street, wiring: real }
  var blown = 0
  found = survey(street, lineup => {
    blown += buried.sighting(lineup).blown
    buried.sighting(lineup)
  })

  expect found == Survey { drawing: real, fuses_blown: blown }
}
