// The week's six nights, and the markets that are dealt for them.
import json { Json }
import random { Rng }
import ./market { Market }
import ./stalls { Stall, Trade }
import ./survey { survey }
import ./wiring { Outlet, Rating, Wiring, max_rating }

// `depth` is the number of cords in the longest chain.
pub table Night | label: Str  | stalls: Size | cords: Size | depth: Size | spares: Size {
  monday        | "Monday"    | 4            | 1           | 1           | 7
  tuesday       | "Tuesday"   | 5            | 2           | 1           | 10
  wednesday     | "Wednesday" | 6            | 2           | 2           | 10
  thursday      | "Thursday"  | 6            | 3           | 2           | 12
  friday        | "Friday"    | 7            | 3           | 3           | 12
  saturday      | "Saturday"  | 8            | 4           | 2           | 16
}

pub Night is Json

pub fn Night.next(self) -> Night? { Night.all.get(Int(self) + 1) }

// How many spares the patient electrician must have left, which is the player's room for error.
const margin = 3

spec fn has_depth(tree: Wiring, depth: Int) -> Bool {
  (every outlet: Outlet { not tree.has(outlet) or tree.distance(outlet) <= depth })
    and any outlet: Outlet { tree.has(outlet) and tree.distance(outlet) == depth }
}

// A night and a number always give the same market.
pub fn deal(night: Night, number: Int) -> Market {
  claim result.stalls.size == night.stalls and result.wiring.cords.size == night.cords
  claim has_depth(result.wiring, night.depth)
  claim is_fair(result, night)

  var rng = random.stream(number, Int(night))
  loop {
    stalls = pick_stalls(night, edit rng)
    tree = lay_cords(night, edit rng) else continue
    wiring = fit_fuses(tree, stalls, edit rng) else continue
    market = Market { stalls, wiring }
    if is_fair(market, night) { return market }
  }
}

// The survey finds only fuses that can blow, so if it finds them all, none is there for nothing.
fn is_fair(market: Market, night: Night) -> Bool {
  found = survey(market.stalls, lineup => market.sighting(lineup)) else return false
  found.fuses_blown + margin <= night.spares
    and found.drawing.cords.size == night.cords
    and found.drawing.rating(:generator) < max_rating
    and market.mistake_in(found.drawing) is none
}

// A hungrier stall tends to bring more people, so the busiest lineup is seldom obvious.
fn pick_stalls(night: Night, edit rng: Rng) -> List<Stall> {
  trades = rng.sample(Trade.all, night.stalls)
  draws = rng.sample(List.filled_by(min(night.stalls + 1, 8), at => at + 2), night.stalls)
  List.filled_by(night.stalls, at => {
    crowd = (draws[at] + rng.between(-2, 2)).clamp(2, 9)
    Stall { trade: trades[at], draw: u8(draws[at]), crowd: u8(crowd) }
  })
}

// Returns none unless the tree has the night's depth, and each outlet has two plugs or more.
fn lay_cords(night: Night, edit rng: Rng) -> Wiring? {
  claim if result is some(laid) {
    laid.cords.size == night.cords and has_depth(laid, night.depth)
  }

  var tree = Wiring(night.stalls, max_rating)
  for count in 1..night.cords + 1 {
    invariant tree.cords.size == count - 1
    invariant every outlet: Outlet { tree.has(outlet) == (Int(outlet) < count) }

    tree.add_cord(Outlet.all[count], max_rating)
    tree.plug_in(:cord(Outlet.all[count]), Outlet.all[rng.below(count)])
  }

  for place in 0..night.stalls {
    tree.plug_in(:stall(place), Outlet.all[rng.below(night.cords + 1)])
  }

  // The fuse that's checked first is at the end of the longest chain.
  spec order = tree.farthest_first()
  prove every at in 0..order.size { tree.distance(order[at]) <= tree.distance(order[0]) }

  if tree.distance(tree.farthest_first()[0]) != night.depth { return none }
  if tree.outlets().any(outlet => tree.plugs_in(outlet).size < 2) { return none }
  tree
}

spec fn has_same_shape(one: Wiring, other: Wiring) -> Bool {
  one.cords.size == other.cords.size and every outlet: Outlet {
    one.has(outlet) == other.has(outlet) and one.distance(outlet) == other.distance(outlet)
  }
}

// Each fuse has amps to spare for any one thing that's plugged into it, and too few for them all.
fn fit_fuses(take tree: Wiring, stalls: [Stall], edit rng: Rng) -> Wiring? {
  claim if result is some(fitted) { has_same_shape(fitted, old tree) }

  for outlet in tree.farthest_first() {
    invariant has_same_shape(tree, old tree)

    needs = tree.plugs_in(outlet).map(plug => match plug {
      :stall(place) => Int(stalls[place].draw)
      :cord(cord) => Int(tree.rating(cord))
    })

    (least, most) = ((try needs.max()) + 3, needs.sum() - 2)
    if least > most { return none }
    tree.set_rating(outlet, try Rating.of(rng.between(least, most)))
  }

  tree
}
