import random
import ./model
import ./samples { chain, street }
import ./stalls { Trade }
import ./trees { any_tree }
import ./wiring { Outlet }

fn sample() -> Market { Market { stalls: street, wiring: chain() } }

test "a drawing is accepted with other letters, and a cord that never blows" {
  var drawing = chain()
  drawing.add_cord(:d, 6)
  drawing.plug_in(:cord(:d), :b)
  drawing.plug_in(:stall(0), :d)
  drawing.plug_in(:stall(1), :d)
  drawing.set_rating(:b, 30)
  expect sample().mistake_in(drawing) is none
}

test "a rating is accepted just if no lineup can tell it from the real one" {
  // Cord B's loads can only be 3, 4 and 7.
  rating = each(1..=9)
  var drawing = chain()
  drawing.set_rating(:b, rating)
  expect (sample().mistake_in(drawing) is none) == (4 <= rating <= 6)
}

test "a drawing that has the right safe lineups but darkens the wrong stalls is refused" {
  // Any two of these stalls are too much for 5 A, with or without the cord.
  market = Market { stalls: street[..3], wiring: Wiring(3, 5) }
  var drawing = Wiring(3, 5)
  drawing.add_cord(:a, 5)
  drawing.plug_in(:stall(0), :a)
  drawing.plug_in(:stall(1), :a)
  expect market.mistake_in(drawing) == Lineup.first(3)
}

test "each lantern is won by itself" {
  best = Lineup.of([0, 2, 3])
  expect sample().busiest() == best
  expect sample().judge(chain(), best).lanterns() == 3
  expect sample().judge(Wiring(4, 10), best).lanterns() == 2
  expect sample().judge(chain(), Lineup.of([0])).lanterns() == 2
  expect sample().judge(chain(), Lineup.first(4)).lanterns() == 1
  expect sample().judge(Wiring(4, 10), Lineup.first(4)).lanterns() == 0
}

test "either of two lineups that tie is the busiest" {
  market = Market { stalls: [street[0], Stall { ..street[1], crowd: 5 }], wiring: Wiring(2, 4) }
  expect market.judge(market.wiring, Lineup.only(each(0, 1))).is_busiest
}

// Up to eight stalls, on any tree of up to four cords, whose letters come in any order.
fn any_market(seed: u32) -> Market {
  var rng = random.new(seed)
  booths = List.filled_by(rng.between(1, 8), place => Stall {
    trade: Trade.all[place],
    draw: u8(rng.between(1, 9)),
    crowd: u8(rng.between(1, 9)),
  })

  cords = rng.sample(Outlet.all[1..], rng.between(0, 4))
  var tree = any_tree(booths.size, cords, edit rng)
  tree.set_rating(:generator, rng.between(1, 25))
  for cord in cords { tree.set_rating(cord, rng.between(1, 15)) }
  Market { stalls: booths, wiring: tree }
}

test "a market of any size has a plain model's dark stalls and count of blown fuses" (seed: u32) {
  market = any_market(seed)
  for lineup in Lineup.all(market.stalls.size) {
    expect market.sighting(lineup) == model.sighting(market, lineup)
  }
}

test "all five fuses of the longest chain can blow at once" {
  // Every fuse is 2 A, and has a 3 A stall of its own.
  var tree = Wiring(8, 2)
  for at, cord in [Outlet.d, :c, :b, :a] {
    tree.add_cord(cord, 2)
    tree.plug_in(:cord(cord), tree.sockets[at + 3])
    tree.plug_in(:stall(at + 4), cord)
  }

  market = Market { stalls: List.filled(8, street[0]), wiring: tree }
  expect tree.distance(:a) == 4
  expect market.sighting(Lineup.first(8)) == Sighting { dark: Lineup.first(8), blown: 5 }
  expect market.sighting(Lineup.only(7)) == Sighting { dark: Lineup.only(7), blown: 1 }
}
