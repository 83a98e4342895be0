// What the player can see of a market, and what follows from it. The buried wiring isn't here, so
// nothing in this file can give it away.
must only panic explicitly

import ./fuses { blackout }
import ./game { Trial }
import ./lineup { Lineup, max_stalls }
import ./market { Market }
import ./rivals { find_rival }
import ./stalls { Stall, total_draw }
import ./wiring { Wiring }

// `cords` is how many are buried.
pub data Evidence { stalls: List<Stall>, cords: Size, trials: List<Trial> }
  where stalls.size <= max_stalls

// The stalls that would go dark if this were the wiring.
pub fn Evidence.dark(self, wiring: Wiring, lineup: Lineup) -> Lineup {
  blackout(@stalls, wiring.fuses(), lineup)
}

// Fitting goes by the dark stalls alone.
pub fn Evidence.fits(self, drawing: Wiring, trial: Trial) -> Bool {
  @dark(drawing, trial.lineup) == trial.seen.dark
}

// Whether this could be the buried wiring.
pub fn Evidence.allows(self, wiring: Wiring) -> Bool {
  if wiring.sockets.size != @stalls.size or wiring.cords.size > @cords { return false }
  market = Market { stalls: @stalls, wiring }
  @trials.all(trial => market.sighting(trial.lineup) == trial.seen)
}

// Whether every wiring that could be the buried one has the drawing's blackouts.
pub fn Evidence.proves(self, drawing: Wiring) -> Bool {
  @trials.all(trial => @fits(drawing, trial))
    and find_rival(self, drawing, Lineup.all(@stalls.size), takes_any: true) is none
}

// A misfit's `at` is its place in the notebook, counted from 0.
pub type Answer = misfit(at: Size, lineup: Lineup) | in_doubt(lineup: Lineup) | proved

pub fn Evidence.check(self, drawing: Wiring) -> Answer {
  claim (result is :misfit(_, _)) == any trial in @trials { not @fits(drawing, trial) }
  claim if result is :misfit(at, lineup) {
    at < @trials.size
      and lineup == @trials[at].lineup
      and not @fits(drawing, @trials[at])
      and every earlier in 0..at { @fits(drawing, @trials[earlier]) }
  }

  claim if result is :in_doubt(lineup) {
    any rival: Wiring {
      @allows(rival) and @dark(rival, lineup) != @dark(drawing, lineup)
    }
  }

  // Nobody is sent to try what they've tried already.
  claim if result is :in_doubt(lineup) {
    every trial in @trials { trial.lineup != lineup }
  }

  claim (result is :proved) == @proves(drawing)

  if @trials.find_where(trial => not @fits(drawing, trial)) is some(at) {
    return :misfit(at, @trials[at].lineup)
  }

  if @proves(drawing) { return :proved }
  rival = find_rival(self, drawing, @most_telling_first(drawing)) else panic("there is a rival")
  differs = @dark(rival.wiring, rival.lineup) != @dark(drawing, rival.lineup)
  if not differs or not @allows(rival.wiring) { panic("the search found a false rival") }
  :in_doubt(rival.lineup)
}

// A heavy lineup that holds rules out many wirings for nothing, and a light one that blows pins
// down a fuse for one spare.
fn Evidence.most_telling_first(self, drawing: Wiring) -> List<Lineup> {
  drawn = drawing.fuses()
  Lineup.all(@stalls.size).sorted_by(lineup => {
    load = total_draw(@stalls, lineup)
    if blackout(@stalls, drawn, lineup).is_empty() { (0, -load) } else { (1, load) }
  })
}
