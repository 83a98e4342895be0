// A market with its buried wiring, and how an answer to it is judged.
must only panic explicitly

import ./brief
import ./fuses { Outcome, blackout, power_up }
import ./lineup { Lineup, Place }
import ./stalls { Stall, total_crowd, total_draw }
import ./wiring { Wiring }

pub data Market { stalls: List<Stall>, wiring: Wiring } where stalls.size == wiring.sockets.size

pub fn Market.outcome(self, lineup: Lineup) -> Outcome {
  power_up(@stalls, @wiring.fuses(), lineup)
}

// All that a player learns from switching on a lineup: what went dark, and how many fuses blew.
pub data Sighting { dark: Lineup, blown: Size }

pub fn Market.sighting(self, lineup: Lineup) -> Sighting {
  claim result.blown == @wiring.outlets().count(outlet => brief.blows(self, lineup, outlet))
  claim every place: Place {
    result.dark.has(place) == brief.goes_dark(self, lineup, place)
  }

  // Nobody pays for a lineup that stays lit, and no blackout is free.
  claim (result.blown == 0) == result.dark.is_empty()

  outcome = @outcome(lineup)
  proof brief.is_followed(self, lineup)
  Sighting { dark: outcome.dark, blown: outcome.blown_count() }
}

pub spec fn Market.offers(self, lineup: Lineup) -> Bool {
  lineup.without(Lineup.first(@stalls.size)).is_empty()
}

pub spec fn Market.agrees(self, drawing: Wiring, lineup: Lineup) -> Bool {
  power_up(@stalls, drawing.fuses(), lineup).dark == @outcome(lineup).dark
}

pub fn Market.supports(self, lineup: Lineup) -> Bool { @outcome(lineup).dark.is_empty() }

// The lightest lineup for which the drawing has the wrong blackout, if there is one.
pub fn Market.mistake_in(self, drawing: Wiring) -> Lineup? {
  claim (result is none) == every lineup: Lineup {
    if @offers(lineup) { @agrees(drawing, lineup) }
  }

  claim if result is some(lineup) { @offers(lineup) and not @agrees(drawing, lineup) }

  (real, drawn) = (@wiring.fuses(), drawing.fuses())
  wrong = Lineup.all(@stalls.size)
    .filter(lineup => blackout(@stalls, real, lineup) != blackout(@stalls, drawn, lineup))
  wrong.min_by(lineup => total_draw(@stalls, lineup))
}

pub fn Market.busiest(self) -> Lineup {
  claim @offers(result) and @supports(result)
  claim every lineup: Lineup {
    if @offers(lineup) and @supports(lineup) {
      total_crowd(@stalls, lineup) <= total_crowd(@stalls, result)
    }
  }

  real = @wiring.fuses()
  safe = Lineup.all(@stalls.size).filter(lineup => blackout(@stalls, real, lineup).is_empty())
  safe.max_by(lineup => total_crowd(@stalls, lineup)) else Lineup {}
}

// How the opening went. `mistake` is a lineup that the drawing gets wrong.
pub data Verdict {
  lineup: Lineup,
  mistake: Lineup?,
  stayed_lit: Bool,
  is_busiest: Bool,
  busiest: Lineup,
}

pub fn Market.judge(self, drawing: Wiring, lineup: Lineup) -> Verdict {
  // Only the blackouts count, and not the drawing's shape or its numbers.
  claim (result.mistake is none) == every other: Lineup {
    if @offers(other) { @agrees(drawing, other) }
  }

  claim result.lineup == lineup and result.stayed_lit == @supports(lineup)

  // A tie for the biggest crowd is as good as a win.
  claim result.is_busiest
    == (@supports(lineup) and every other: Lineup {
      if @offers(other) and @supports(other) {
        total_crowd(@stalls, other) <= total_crowd(@stalls, lineup)
      }
    })

  // What the player is shown that they missed is true.
  claim if result.mistake is some(wrong) { @offers(wrong) and not @agrees(drawing, wrong) }
  claim result.busiest == @busiest()

  busiest = @busiest()
  stayed_lit = @supports(lineup)
  is_busiest = stayed_lit and total_crowd(@stalls, lineup) >= total_crowd(@stalls, busiest)
  Verdict { lineup, mistake: @mistake_in(drawing), stayed_lit, is_busiest, busiest }
}

// A score, with one lantern for each prize.
pub type Lanterns = Int where 0 <= it <= 3

pub fn Verdict.lanterns(self) -> Lanterns {
  claim result == Int(@mistake is none) + Int(@stayed_lit) + Int(@is_busiest)

  [@mistake is none, @stayed_lit, @is_busiest].count(is_won => is_won)
}
