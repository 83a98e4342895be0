// A patient electrician, who works out a wiring from blackouts alone. A market is only dealt if
// this can solve it, so nobody is given one that takes more spare fuses than they have.
import ./fuses { Fuse }
import ./lineup { Lineup }
import ./market { Sighting }
import ./stalls { Stall, total_draw }
import ./wiring { Rating, Wiring, max_rating }

pub data Survey { drawing: Wiring, fuses_blown: Int }

// Tries lineups from the lightest up, skipping those that are known to blow. Each blackout is then
// a new fuse, at the least load that blows it. The drawing may be wrong, so the caller checks it.
pub fn survey(stalls: [Stall], switch_on: fn(Lineup) -> Sighting) -> Survey? {
  claim terminates

  var known = List<Fuse>(), fuses_blown = 0
  for lineup in Lineup.all(stalls.size).sorted_by(lineup => total_draw(stalls, lineup)) {
    if known.any(fuse => total_draw(stalls, lineup.among(fuse.stalls)) > fuse.rating) { continue }
    first = switch_on(lineup)
    fuses_blown += first.blown
    if first.dark.is_empty() { continue }

    // Blow the same fuse again with other stalls lit, to see which of them it takes with it.
    load = total_draw(stalls, lineup)
    var sharing = with_cordmates(lineup, known)
    var unsure = Lineup.first(stalls.size).without(sharing)
    while not unsure.is_empty() {
      decreases unsure.bits

      witnesses = pick_witnesses(stalls, unsure, known, load)
      again = switch_on(lineup.plus(witnesses))
      fuses_blown += again.blown
      sharing = with_cordmates(sharing.plus(again.dark), known)
      unsure = unsure.without(with_cordmates(witnesses, known))
    }

    known.push(Fuse { rating: load - 1, stalls: sharing })
  }

  Survey { drawing: try draw(stalls.size, known), fuses_blown }
}

// These stalls, and all that are known to share a fuse with one of them.
fn with_cordmates(lineup: Lineup, known: [Fuse]) -> Lineup {
  claim lineup.without(result).is_empty() and result.is_empty() == lineup.is_empty()

  var found = lineup
  for fuse in known {
    if not fuse.stalls.among(lineup).is_empty() { found = found.plus(fuse.stalls) }
  }

  found
}

// At least one stall, and as many more as are too light to blow anything by themselves.
fn pick_witnesses(stalls: [Stall], unsure: Lineup, known: [Fuse], load: Int) -> Lineup {
  claim unsure.is_empty() or not result.among(unsure).is_empty()

  var picked = Lineup {}
  for at, place in unsure.places() {
    invariant if at == 0 { picked.is_empty() } else { not picked.among(unsure).is_empty() }

    if with_cordmates(picked, known).has(place) { continue }
    more = picked.plus(Lineup.only(place))
    if picked.is_empty() or total_draw(stalls, more) < load { picked = more }
  }

  picked
}

// The fuses are listed from the far ends inward, so they're drawn in reverse.
pub fn draw(stall_count: Int, known: [Fuse]) -> Wiring? {
  var drawing = Wiring(stall_count, max_rating)
  for fuse in reverse known {
    rating = try Rating.of(fuse.rating)
    if fuse.stalls == Lineup.first(stall_count) {
      drawing.set_rating(:generator, rating)
      continue
    }

    cord = try drawing.unused_cord()
    places = fuse.stalls.places()
    drawing.add_cord(cord, rating)
    drawing.plug_in(:cord(cord), drawing.sockets[places[0]])
    for place in places { drawing.plug_in(:stall(place), cord) }
  }

  drawing
}
