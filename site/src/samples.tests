// A small market and a saved night, which tests share.
import ./lineup { Lineup }
import ./nights { Night }
import ./progress { Move, Progress }
import ./stalls { Stall }
import ./wiring { Wiring }

pub const street: List<Stall> = [
  Stall { trade: :noodles, draw: 3, crowd: 5 },
  Stall { trade: :tea, draw: 4, crowd: 4 },
  Stall { trade: :grill, draw: 5, crowd: 7 },
  Stall { trade: :ices, draw: 2, crowd: 3 },
]

// Generator (10 A) ─┬─ Ices
//                   └─ Cord A (8 A) ─┬─ Grill
//                                    └─ Cord B (6 A) ── Noodles, Boba
pub fn chain() -> Wiring {
  var wiring = Wiring(4, 10)
  wiring.add_cord(:a, 8)
  wiring.add_cord(:b, 6)
  wiring.plug_in(:cord(:b), :a)
  wiring.plug_in(:stall(0), :b)
  wiring.plug_in(:stall(1), :b)
  wiring.plug_in(:stall(2), :a)
  wiring
}

// A night that has a trial, a drawing and lanterns to lose.
pub fn played(night: Night) -> Progress {
  var drawing = Wiring(night.stalls, 20)
  drawing.add_cord(:a, 5)
  lineup = Lineup.first(night.stalls)
  Progress { night, moves: [Move { lineup, is_tip: false }], drawing, best: 1 + Int(night) % 3 }
}
