// The brief's rule for blackouts, said of the tree itself, with no list of fuses and no loop. It's
// never run. `Market.sighting` is proved to follow it, so keep the two apart.
import ./fuses { Reading, is_cut_off }
import ./lineup { Lineup, Place }
import ./market { Market }
import ./wiring { Outlet }

// Whether the outlet is on this stall's way to the generator.
spec fn serves(market: Market, outlet: Outlet, place: Int) -> Bool {
  market.wiring.sockets.get(place) is some(socket) and market.wiring.feeds(outlet, socket)
}

// A stall that's on loads each fuse that serves it, unless one that's farther out has blown.
spec fn loads(market: Market, lineup: Lineup, outlet: Outlet, place: Int) -> Bool {
  decreases (Outlet.all.size - market.wiring.distance(outlet), 0)

  lineup.has(place) and serves(market, outlet, place) and not any farther: Outlet {
    market.wiring.distance(farther) > market.wiring.distance(outlet)
      and serves(market, farther, place)
      and blows(market, lineup, farther)
  }
}

// The amps that the first `count` stalls put on a fuse.
spec fn load_on(market: Market, lineup: Lineup, outlet: Outlet, count: Size) -> Int {
  decreases (Outlet.all.size - market.wiring.distance(outlet), count)

  stall = market.stalls.get(count - 1) else return 0
  others = load_on(market, lineup, outlet, count - 1)
  if loads(market, lineup, outlet, count - 1) { others + stall.draw } else { others }
}

pub spec fn blows(market: Market, lineup: Lineup, outlet: Outlet) -> Bool {
  decreases (Outlet.all.size - market.wiring.distance(outlet), market.stalls.size + 1)

  load_on(market, lineup, outlet, market.stalls.size) > market.wiring.rating(outlet)
}

pub spec fn goes_dark(market: Market, lineup: Lineup, place: Place) -> Bool {
  lineup.has(place) and any outlet: Outlet {
    serves(market, outlet, place) and blows(market, lineup, outlet)
  }
}

// The rest of this file proves that checking a list of fuses, as the game does, comes to the same.
pub proof fn is_followed(market: Market, lineup: Lineup) {
  spec outcome = market.outcome(lineup)
  claim outcome.blown_count()
    == market.wiring.outlets().count(outlet => blows(market, lineup, outlet))
  claim every place: Place { outcome.dark.has(place) == goes_dark(market, lineup, place) } by {
    same_stalls_go_dark(market, lineup, outcome.readings, place)
  }

  readings_are_right(market, lineup, outcome.readings.size)
  same_fuses_blow(market, lineup, outcome.readings)
}

// Of two fuses that serve one stall, the one that's farther out is checked sooner.
proof fn farther_is_sooner(market: Market, place: Place) {
  spec order = market.wiring.farthest_first()
  claim every outlet: Outlet {
    if serves(market, outlet, place) { order.has(outlet) }
  }

  claim every i, one in order {
    every j, other in order {
      if serves(market, one, place) and serves(market, other, place) {
        (i < j) == (market.wiring.distance(one) > market.wiring.distance(other))
      }
    }
  }

  prove every one: Outlet {
    every other: Outlet {
      if serves(market, one, place) and serves(market, other, place) and one != other {
        market.wiring.distance(one) != market.wiring.distance(other)
      }
    }
  }

  prove every j, other in order {
    every i in 0..j { order[i] != other }
  }

  prove every j, other in order {
    every i in 0..j {
      market.wiring.distance(order[i]) >= market.wiring.distance(other)
    }
  }
}

// Whether each of the first `count` readings has its fuse blown just if the brief says that it
// blows.
spec fn are_right(market: Market, lineup: Lineup, readings: [Reading], count: Int) -> Bool {
  every at in 0..count {
    readings[at].is_blown == blows(market, lineup, market.wiring.farthest_first()[at])
  }
}

// A stall is cut off by an earlier fuse just if one that's farther out has blown.
proof fn cut_off_farther_out(
  market: Market,
  lineup: Lineup,
  readings: [Reading],
  at: Size,
  place: Place,
) {
  spec order = market.wiring.farthest_first()
  spec in_order = market.wiring.fuses()

  require at < order.size
    and readings.size == order.size
    and are_right(market, lineup, readings, at)

  claim loads(market, lineup, order[at], place)
    == (lineup.has(place)
      and in_order[at].stalls.has(place)
      and not is_cut_off(place, in_order, readings, at))

  farther_is_sooner(market, place)
  prove every i, outlet in order {
    in_order[i].stalls.has(place) == serves(market, outlet, place)
  }

  prove every farther: Outlet {
    if market.wiring.distance(farther) > market.wiring.distance(order[at])
        and serves(market, farther, place)
        and blows(market, lineup, farther) {
      is_cut_off(place, in_order, readings, at)
    }
  } by {
    prove order.find(farther) is some(turn)
      and turn < at
      and readings[turn].is_blown
      and in_order[turn].stalls.has(place)
  }
}

// By induction: if the earlier readings are right, the next has the right load.
proof fn readings_are_right(market: Market, lineup: Lineup, count: Size) {
  spec order = market.wiring.farthest_first()
  spec readings = market.outcome(lineup).readings

  require count <= order.size

  claim are_right(market, lineup, readings, count)

  if count == 0 { return }
  last = count - 1
  readings_are_right(market, lineup, last)
  prove every place: Place {
    readings[last].stalls.has(place) == loads(market, lineup, order[last], place)
  } by {
    cut_off_farther_out(market, lineup, readings, last, place)
  }

  prove every n in 0..=market.stalls.size {
    load_on(market, lineup, order[last], n)
      == range_list(0, n).sum(place => if readings[last].stalls.has(place) {
        Int(market.stalls[place].draw)
      } else {
        0
      })
  }

  prove load_on(market, lineup, order[last], market.stalls.size) == readings[last].load
  prove readings[last].is_blown == blows(market, lineup, order[last])
}

proof fn same_fuses_blow(market: Market, lineup: Lineup, readings: [Reading]) {
  spec order = market.wiring.farthest_first()

  require readings.size == order.size and are_right(market, lineup, readings, readings.size)

  claim readings.count(reading => reading.is_blown)
    == market.wiring.outlets().count(outlet => blows(market, lineup, outlet))

  prove every n in 0..=readings.size {
    readings[..n].count(reading => reading.is_blown)
      == order[..n].count(outlet => blows(market, lineup, outlet))
  }
}

proof fn same_stalls_go_dark(market: Market, lineup: Lineup, readings: [Reading], place: Place) {
  spec order = market.wiring.farthest_first()
  spec in_order = market.wiring.fuses()

  require readings.size == order.size and are_right(market, lineup, readings, readings.size)

  claim goes_dark(market, lineup, place)
    == (lineup.has(place) and is_cut_off(place, in_order, readings, readings.size))

  farther_is_sooner(market, place)

  prove every outlet: Outlet {
    if serves(market, outlet, place) and blows(market, lineup, outlet) {
      is_cut_off(place, in_order, readings, readings.size)
    }
  } by {
    prove order.find(outlet) is some(turn)
      and readings[turn].is_blown
      and in_order[turn].stalls.has(place)
  }
}
