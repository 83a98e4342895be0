// A small market, some games and a saved night, which tests share.
import ./game { Game }
import ./lineup { Lineup }
import ./nights { Night, deal }
import ./progress { Move, Progress }
import ./seals { SavedSeal }
import ./stalls { Stall }
import ./wiring { Wiring }

pub const street: List<Stall> = [
  Stall { trade: :noodles, draw: 3, crowd: 5 },
  Stall { trade: :tea, draw: 4, crowd: 4 },
  Stall { trade: :grill, draw: 5, crowd: 7 },
  Stall { trade: :ices, draw: 2, crowd: 3 },
]

// Generator (10 A) ─┬─ Ices
//                   └─ Cord A (8 A) ─┬─ Grill
//                                    └─ Cord B (6 A) ── Noodles, Boba
pub fn chain() -> Wiring {
  var wiring = Wiring(4, 10)
  wiring.add_cord(:a, 8)
  wiring.add_cord(:b, 6)
  wiring.plug_in(:cord(:b), :a)
  wiring.plug_in(:stall(0), :b)
  wiring.plug_in(:stall(1), :b)
  wiring.plug_in(:stall(2), :a)
  wiring
}

// A night that has a trial, a drawing, a seal and lanterns to lose.
pub fn played(night: Night) -> Progress {
  var drawing = Wiring(night.stalls, 20)
  drawing.add_cord(:a, 5)
  lineup = Lineup.first(night.stalls)
  moves: List<Move> = [Move { lineup, is_tip: false }]
  Progress {
    night,
    moves,
    drawing,
    seal: SavedSeal { spares: Int(night) },
    best: 1 + Int(night) % 3,
  }
}

// A trial of every stall makes for long news, and shows the loads.
pub fn with_all_tried(night: Night, drawing: Wiring) -> Progress {
  lineup = Lineup.first(night.stalls)
  Progress { night, drawing, switches: lineup, moves: [Move { lineup, is_tip: false }] }
}

// A game that has the real wiring drawn. Each lineup is written as its bits.
pub fn after_trials(night: Night, lineups: [u8], number: Int = 1) -> Game {
  var game = Game(deal(night, number), night.spares)
  game.redraw(copy game.market.wiring)
  for bits in lineups { game.record(Lineup { bits }) }
  game
}

// These prove the real wiring of Monday's first market, and leave five spares.
pub const monday_trials: List<u8> = [15, 10, 12, 7]

// Opening this as it stands, with Ices and Popcorn, wins three lanterns and a seal of 5.
pub fn proved_monday() -> Progress {
  Progress { night: :monday }.updated(after_trials(:monday, monday_trials), Lineup.of([1, 2]))
}

// These leave Saturday's first market one trial from being proved.
pub const saturday_trials: List<u8> = [
  78, 140, 166, 179, 86, 108, 135, 148, 170, 77, 116, 139, 85, 107, 169, 102, 115, 71, 24, 37, 192,
  26, 23,
]

// Check suggests all eight of Saturday's stalls for this one.
pub fn longest_answer() -> Game { Game(deal(:saturday, 1), Night.saturday.spares) }
