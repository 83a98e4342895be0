// What the player can see of a market, and what follows from it. The buried wiring isn't here, so
// nothing in this file can give it away.
must only panic explicitly

import ./fuses { power_up }
import ./game { Trial }
import ./lineup { Lineup, max_stalls }
import ./market { Market }
import ./stalls { Stall }
import ./wiring { Wiring }

// `cords` is how many are buried.
pub data Evidence { stalls: List<Stall>, cords: Size, trials: List<Trial> }
  where stalls.size <= max_stalls

pub fn Evidence.dark(self, wiring: Wiring, lineup: Lineup) -> Lineup {
  power_up(@stalls, wiring.fuses(), lineup).dark
}

// Whether this could be the buried wiring.
pub fn Evidence.allows(self, wiring: Wiring) -> Bool {
  if wiring.sockets.size != @stalls.size or wiring.cords.size > @cords { return false }
  market = Market { stalls: @stalls, wiring }
  @trials.all(trial => market.sighting(trial.lineup) == trial.seen)
}
