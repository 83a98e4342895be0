// A small market that the tests of the rules share.
import ./stalls { Stall }

pub const street: List<Stall> = [
  Stall { trade: :noodles, draw: 3, crowd: 5 },
  Stall { trade: :tea, draw: 4, crowd: 4 },
  Stall { trade: :grill, draw: 5, crowd: 7 },
  Stall { trade: :ices, draw: 2, crowd: 3 },
]
