// A tree of extension cords. The buried wiring and the player's drawing are both of this type.
must only panic explicitly

import json { Json }
import ./fuses { Fuse }
import ./lineup { Lineup, Place, max_stalls }

// Something to plug into. Each has one fuse. A cord is known by its letter.
pub table Outlet | label: Str {
  generator      | "Generator"
  a              | "Cord A"
  b              | "Cord B"
  c              | "Cord C"
  d              | "Cord D"
}

// This is more than any market can draw.
pub const max_rating = 99

pub type Rating = Int where 1 <= it <= max_rating

pub data Cord { source: Outlet, rating: Rating }

// `sockets` has the outlet that each stall is plugged into.
pub type Wiring {
  main_rating: Rating,
  pub readonly cords: Map<Outlet, Cord>,
  pub readonly sockets: List<Outlet>,
}
  claim @sockets.size <= max_stalls and not @cords.has(:generator)
  // Every plug leads to the generator, so there are no loops and no loose ends.
  claim every cord, _ in @cords { is_powered(@cords, cord) }
  claim every socket in @sockets { is_powered(@cords, socket) }

pub Outlet is Json
pub Cord is Json
pub Wiring is Json

// One step toward the generator, or no step if there's no cord to follow.
fn next(cords: Map<Outlet, Cord>, outlet: Outlet) -> Outlet {
  cords.get(outlet)?.source else outlet
}

// The outlets on the way to the generator. Four cords need at most four steps.
fn route(cords: Map<Outlet, Cord>, start: Outlet) -> [Outlet; 5] {
  first = next(cords, start)
  second = next(cords, first)
  third = next(cords, second)
  [start, first, second, third, next(cords, third)]
}

fn is_powered(cords: Map<Outlet, Cord>, outlet: Outlet) -> Bool {
  route(cords, outlet)[4] == :generator
}

// Every stall is plugged straight into the generator.
pub fn Wiring.new(stall_count: Int, main_rating: Rating) -> Wiring {
  require 0 <= stall_count <= max_stalls
  claim result.sockets.size == stall_count and result.cords.size == 0
  claim result.rating(:generator) == main_rating

  Wiring { main_rating, cords: Map(), sockets: List.filled(stall_count, Outlet.generator) }
}

pub fn Wiring.has(self, outlet: Outlet) -> Bool { outlet == :generator or @cords.has(outlet) }

pub fn Wiring.outlets(self) -> List<Outlet> {
  claim every outlet: Outlet {
    result.count(other => other == outlet) == if @has(outlet) { 1 } else { 0 }
  }

  Outlet.all.filter(outlet => @has(outlet))
}

pub fn Wiring.unused_cord(self) -> Outlet? {
  claim if result is some(cord) {
    not @has(cord)
  } else {
    every outlet: Outlet { @has(outlet) }
  }

  Outlet.all.first_where(outlet => not @has(outlet))
}

pub fn Wiring.rating(self, outlet: Outlet) -> Rating {
  @cords.get(outlet)?.rating else @main_rating
}

// Whether the power for `other` passes through `outlet`. An outlet feeds itself.
pub fn Wiring.feeds(self, outlet: Outlet, other: Outlet) -> Bool {
  route(@cords, other).has(outlet)
}

// How many cords from the generator this is.
pub fn Wiring.distance(self, outlet: Outlet) -> Int {
  claim 0 <= result <= Outlet.all.size

  route(@cords, outlet).count(step => step != :generator)
}

pub fn Wiring.stalls_on(self, outlet: Outlet) -> Lineup {
  claim every place: Place {
    result.has(place) == (place < @sockets.size and @feeds(outlet, @sockets[place]))
  }

  var stalls = Lineup {}
  for place, socket in @sockets {
    if @feeds(outlet, socket) { stalls = stalls.plus(Lineup.only(place)) }
  }

  stalls
}

pub spec fn Wiring.is_checked_before(self, one: Outlet, other: Outlet) -> Bool {
  @distance(one) > @distance(other)
    or (@distance(one) == @distance(other) and Int(one) < Int(other))
}

// The order in which fuses are checked.
pub fn Wiring.farthest_first(self) -> List<Outlet> {
  claim is_permutation(result, @outlets())
  claim every at in 1..result.size { @is_checked_before(result[at - 1], result[at]) }

  @outlets().sorted_by(outlet => -@distance(outlet))
}

pub fn Wiring.fuses(self) -> List<Fuse> {
  claim result.size == @farthest_first().size
  claim every at, outlet in @farthest_first() {
    result[at].rating == @rating(outlet) and result[at].stalls == @stalls_on(outlet)
  }

  @farthest_first().map(outlet => Fuse { rating: @rating(outlet), stalls: @stalls_on(outlet) })
}

// A cord is farther out than what it's plugged into, and so is checked sooner.
pub proof fn cords_lead_outward(wiring: Wiring) {
  claim wiring.distance(:generator) == 0
  claim every outlet, cord in wiring.cords {
    wiring.distance(outlet) == wiring.distance(cord.source) + 1
  }
}

// The code and the claims both trace cords with `route`, so this says what it finds without it.
pub proof fn tracing_follows_the_cords(wiring: Wiring, outlet: Outlet, other: Outlet) {
  claim wiring.feeds(outlet, other)
    == (outlet == other
      or (wiring.cords.get(other) is some(cord) and wiring.feeds(outlet, cord.source)))
  claim if wiring.has(outlet) { wiring.feeds(:generator, outlet) }
  claim every _, cord in wiring.cords { wiring.has(cord.source) }
  claim every socket in wiring.sockets { wiring.has(socket) }
}

pub type Plug = stall(Place) | cord(Outlet)

// A plug can go into any outlet that's there, unless that would make a loop.
pub fn Wiring.can_plug_in(self, plug: Plug, outlet: Outlet) -> Bool {
  spec makes_loop = plug is :cord(cord) and @feeds(cord, outlet)
  claim result == (@outlet_of(plug) is not none and @has(outlet) and not makes_loop)

  match plug {
    :stall(place) => @has(outlet) and place < @sockets.size
    :cord(cord) => @has(outlet) and @cords.has(cord) and not @feeds(cord, outlet)
  }
}

pub fn Wiring.outlet_of(self, plug: Plug) -> Outlet? {
  match plug {
    :stall(place) => @sockets.get(place)
    :cord(cord) => @cords.get(cord)?.source
  }
}

pub fn Wiring.stalls_behind(self, plug: Plug) -> Lineup {
  match plug {
    :stall(place) => Lineup.only(place)
    :cord(cord) => @stalls_on(cord)
  }
}

pub fn Wiring.plugs(self) -> List<Plug> {
  List.filled_by(@sockets.size, place => Plug.stall(place))
    + @cords.keys().map(cord => Plug.cord(cord))
}

pub fn Wiring.plugs_in(self, outlet: Outlet) -> List<Plug> {
  @plugs().filter(plug => @outlet_of(plug) == outlet)
}

// Does nothing if the plug can't go there.
pub fn Wiring.plug_in(edit self, plug: Plug, outlet: Outlet) {
  claim if old @can_plug_in(plug, outlet) {
    @outlet_of(plug) == outlet
  } else {
    identical(self, old self)
  }

  claim every other: Plug {
    other == plug or @outlet_of(other) == (old self).outlet_of(other)
  }

  claim every other: Outlet { @rating(other) == (old self).rating(other) }

  if not @can_plug_in(plug, outlet) { return }
  match plug {
    :stall(place) => @sockets[place] = outlet
    :cord(cord) => @cords[cord] = Cord { source: outlet, rating: @rating(cord) }
  }
}

// Plugs a new cord into the generator. Does nothing if that cord is there already.
pub fn Wiring.add_cord(edit self, cord: Outlet, rating: Rating) {
  claim if old @has(cord) {
    identical(self, old self)
  } else {
    @cords.get(cord) == Cord { source: :generator, rating }
  }

  claim every other: Outlet {
    other == cord or @cords.get(other) == (old @cords).get(other)
  }

  claim identical(self, Wiring { ..old self, cords: @cords })

  if not @has(cord) { @cords[cord] = Cord { source: :generator, rating } }
}

// Whatever was plugged into the cord moves to the outlet that fed it.
pub fn Wiring.remove_cord(edit self, cord: Outlet) {
  claim if (old @cords).has(cord) { not @has(cord) } else { identical(self, old self) }
  claim if (old @cords).get(cord) is some(removed) {
    every plug: Plug {
      was_in = (old self).outlet_of(plug)
      plug == :cord(cord)
        or @outlet_of(plug) == if was_in == cord { some(removed.source) } else { was_in }
    }
  }

  claim every other: Outlet { other == cord or @rating(other) == (old self).rating(other) }

  source = @outlet_of(:cord(cord)) else return
  @sockets = @sockets.map(socket => if socket == cord { source } else { socket })
  for _, edit other in @cords {
    if other.source == cord { other.source = source }
  }

  _ = @cords.swap_remove(cord)
}

pub fn Wiring.set_rating(edit self, outlet: Outlet, rating: Rating) {
  claim if old @has(outlet) { @rating(outlet) == rating } else { identical(self, old self) }
  claim every other: Outlet {
    if @has(other) and other != outlet { @rating(other) == (old self).rating(other) }
  }

  claim every plug: Plug { @outlet_of(plug) == (old self).outlet_of(plug) }

  if outlet == :generator { @main_rating = rating }
  if edit @cords.get(outlet) is some(cord) { cord.rating = rating }
}
