// The ratings that one fuse of a drawing could have, going by the notebook.
must only panic explicitly

import ./evidence { Evidence }
import ./fuses { Fuse, power_up }
import ./wiring { Outlet, Rating, Wiring, max_rating }

pub data Ratings { lowest: Rating, highest: Rating }

// The ratings at which the drawing would fit every trial, with all else unchanged.
pub fn fitting_ratings(evidence: Evidence, drawing: Wiring, outlet: Outlet) -> Ratings? {
  turn = try drawing.farthest_first().find(outlet)
  fuses = drawing.fuses()
  (weakest, strongest) = (rerated(fuses, turn, 1), rerated(fuses, turn, max_rating))

  // A fuse's load doesn't depend on its own rating. So in each trial, a rating that's below the
  // load does what the weakest does, and any other does what the strongest does.
  var lowest = 1, highest = max_rating
  for trial in evidence.trials {
    weak = power_up(evidence.stalls, weakest, trial.lineup)
    strong = power_up(evidence.stalls, strongest, trial.lineup)
    load = weak.checks[turn].load
    if weak.dark != trial.seen.dark { lowest = max(lowest, load) }
    if strong.dark != trial.seen.dark { highest = min(highest, load - 1) }
  }

  if lowest > highest { return none }
  Ratings { lowest, highest }
}

fn rerated(take fuses: List<Fuse>, turn: Size, rating: Rating) -> List<Fuse> {
  require turn < fuses.size

  fuses[turn].rating = rating
  fuses
}
