// What the player knows about each stall.
must only panic explicitly

import ./lineup { Lineup }

pub table Trade | label: Str {
  noodles       | "Noodles"
  tea           | "Boba"
  grill         | "Grill"
  ices          | "Ices"
  fish          | "Goldfish"
  karaoke       | "Karaoke"
  popcorn       | "Popcorn"
  arcade        | "Arcade"
}

// `draw` is in amps, and `crowd` is how many visitors come while the stall is lit.
pub data Stall { trade: Trade, draw: u8, crowd: u8 }

pub fn total_draw(stalls: [Stall], lineup: Lineup) -> Int {
  claim result == draw_of(stalls, lineup)

  var amps = 0
  for place, stall in stalls {
    if lineup.has(place) { amps += stall.draw }
  }

  amps
}

pub fn total_crowd(stalls: [Stall], lineup: Lineup) -> Int {
  claim result == range_list(0, stalls.size)
    .sum(place => if lineup.has(place) { Int(stalls[place].crowd) } else { 0 })

  var visitors = 0
  for place, stall in stalls {
    if lineup.has(place) { visitors += stall.crowd }
  }

  visitors
}

pub spec fn draw_of(stalls: [Stall], lineup: Lineup) -> Int {
  range_list(0, stalls.size)
    .sum(place => if lineup.has(place) { Int(stalls[place].draw) } else { 0 })
}
