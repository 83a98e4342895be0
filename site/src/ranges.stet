// The ratings that one fuse of a drawing could have, going by the notebook.
must only panic explicitly

import ./evidence { Evidence }
import ./fuses { Fuse, is_cut_off, power_up }
import ./lineup { Lineup, Place }
import ./stalls { Stall }
import ./wiring { Outlet, Rating, Wiring, max_rating }

pub data Ratings { lowest: Rating, highest: Rating }

// The ratings at which the drawing would fit every trial, with all else unchanged.
pub fn fitting_ratings(evidence: Evidence, drawing: Wiring, outlet: Outlet) -> Ratings? {
  claim if drawing.has(outlet) {
    every rating: Rating {
      (result is some(range) and range.lowest <= rating <= range.highest)
        == every trial in evidence.trials {
          evidence.fits(with_rating(drawing, outlet, rating), trial)
        }
    }
  }

  claim if result is some(range) { range.lowest <= range.highest }

  turn = try drawing.farthest_first().find(outlet)
  fuses = drawing.fuses()
  (weakest, strongest) = (rerated(fuses, turn, 1), rerated(fuses, turn, max_rating))

  // A fuse's load doesn't depend on its own rating. So in each trial, a rating that's below the
  // load does what the weakest does, and any other does what the strongest does.
  var lowest = 1, highest = max_rating
  for trial in evidence.trials {
    weak = power_up(evidence.stalls, weakest, trial.lineup)
    strong = power_up(evidence.stalls, strongest, trial.lineup)
    load = weak.readings[turn].load
    prove every rating: Rating {
      evidence.dark(with_rating(drawing, outlet, rating), trial.lineup)
        == if rating < load { weak.dark } else { strong.dark }
    } by {
      only_its_fuse_changes(drawing, outlet, turn, rating)
      spec tried = rerated(fuses, turn, rating)
      only_blowing_matters(evidence.stalls, tried, weakest, trial.lineup, turn, fuses.size)
      only_blowing_matters(evidence.stalls, tried, strongest, trial.lineup, turn, fuses.size)
    }

    if weak.dark != trial.seen.dark { lowest = max(lowest, load) }
    if strong.dark != trial.seen.dark { highest = min(highest, load - 1) }
  }

  if lowest > highest { return none }
  Ratings { lowest, highest }
}

fn rerated(fuses: [Fuse], turn: Int, rating: Rating) -> List<Fuse> {
  List.filled_by(fuses.size, at => if at == turn {
    Fuse { ..fuses[at], rating }
  } else {
    fuses[at]
  })
}

// The drawing as it would be if the player set this rating.
spec fn with_rating(drawing: Wiring, outlet: Outlet, rating: Rating) -> Wiring {
  var changed = copy drawing
  changed.set_rating(outlet, rating)
  changed
}

proof fn only_its_fuse_changes(drawing: Wiring, outlet: Outlet, turn: Size, rating: Rating) {
  require drawing.farthest_first().get(turn) == outlet

  claim with_rating(drawing, outlet, rating).fuses() == rerated(drawing.fuses(), turn, rating)

  spec changed = with_rating(drawing, outlet, rating)
  prove every other: Outlet {
    changed.has(other) == drawing.has(other) and changed.distance(other) == drawing.distance(other)
  }

  prove changed.outlets() == drawing.outlets()
  permutation_sorted(
    changed.farthest_first(),
    drawing.farthest_first(),
    (one, other) => drawing.is_checked_before(one, other),
  )
  prove every one: Outlet {
    every other: Outlet { changed.feeds(one, other) == drawing.feeds(one, other) }
  }

  prove changed.sockets == drawing.sockets
  prove every other: Outlet { changed.stalls_on(other) == drawing.stalls_on(other) } by {
    have_same_stalls(changed.stalls_on(other), drawing.stalls_on(other))
  }
}

proof fn have_same_stalls(one: Lineup, other: Lineup) {
  require every place: Place { one.has(place) == other.has(place) }

  claim one == other
}

// By induction on the first `count` fuses: the one at `turn` has the same load whatever its rating,
// and the rest only depend on whether it blows.
proof fn only_blowing_matters(
  stalls: [Stall],
  one: [Fuse],
  other: [Fuse],
  lineup: Lineup,
  turn: Size,
  count: Size,
) {
  spec first = power_up(stalls, one, lineup)
  spec second = power_up(stalls, other, lineup)

  require one.size == other.size and turn < one.size and count <= one.size
  require every at, fuse in one {
    fuse.stalls == other[at].stalls and (at == turn or fuse.rating == other[at].rating)
  }

  spec is_alike = first.readings[turn].is_blown == second.readings[turn].is_blown
  claim every at in 0..count {
    if at < turn or is_alike { first.readings[at].is_blown == second.readings[at].is_blown }
  }

  claim if turn < count { first.readings[turn].load == second.readings[turn].load }
  claim if count == one.size and is_alike { first.dark == second.dark }

  if count == 0 { return }
  last = count - 1
  only_blowing_matters(stalls, one, other, lineup, turn, last)
  if last > turn and not is_alike { return }
  prove every place: Place {
    is_cut_off(place, one, first.readings, last) == is_cut_off(place, other, second.readings, last)
  }

  have_same_stalls(first.readings[last].stalls, second.readings[last].stalls)
  if count < one.size or not is_alike { return }

  have_same_stalls(first.dark, second.dark)
}
