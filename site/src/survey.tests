import ./market { Market }
import ./lineup { Place }
import ./samples { chain, street }
import ./wiring { Outlet }

test "a chain of cords is worked out, and every fuse that it took is counted" {
  // At most 10 A get past the cords, so the second of these main fuses never blows.
  var real = chain()
  real.set_rating(:generator, each(9, max_rating))
  buried = Market { stalls: street, wiring: real }
  var blown = 0
  found = survey(street, lineup => {
    blown += buried.sighting(lineup).blown
    buried.sighting(lineup)
  })

  expect found == Survey { drawing: real, fuses_blown: blown }
}

type WeakRating = Int where 1 <= it <= 14

test "every fuse is counted, even in a market where a trial blows several" (
  cords: List<(Outlet, Outlet, WeakRating)>,
  plugs: List<(Place, Outlet)>,
) {
  var real = chain()
  for (cord, source, rating) in cords {
    real.add_cord(cord, rating)
    real.set_rating(cord, rating)
    real.plug_in(:cord(cord), source)
  }

  for (place, outlet) in plugs { real.plug_in(:stall(place), outlet) }
  buried = Market { stalls: street, wiring: real }
  var blown = 0
  found = survey(street, lineup => {
    blown += buried.sighting(lineup).blown
    buried.sighting(lineup)
  })

  if found is some(finished) { expect finished.fuses_blown == blown }
}
