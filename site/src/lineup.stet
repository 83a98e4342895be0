// Sets of stalls. A stall is known by its place along the street, counted from 0.
must only panic explicitly

import json { Json }

pub const max_stalls = 8

pub type Place = Int where 0 <= it < max_stalls

// Each stall has one bit, so a market has few enough lineups to try them all.
pub data Lineup { bits: u8 = 0 }
pub Lineup is Json

pub fn Lineup.of(places: [Place]) -> Lineup {
  var lineup = Lineup {}
  for place in places { lineup = lineup.plus(Lineup.only(place)) }
  lineup
}

pub fn Lineup.only(place: Place) -> Lineup {
  claim every other: Place { result.has(other) == (other == place) }

  Lineup { bits: u8(1) << place }
}

// The whole of a street that has this many stalls.
pub fn Lineup.first(count: Int) -> Lineup {
  require 0 <= count <= max_stalls
  claim every place: Place { result.has(place) == (place < count) }

  Lineup { bits: u8((1 << count) - 1) }
}

// Every lineup on a street that has this many stalls, starting with the empty one.
pub fn Lineup.all(count: Int) -> List<Lineup> {
  require 0 <= count <= max_stalls
  claim every lineup: Lineup {
    result.has(lineup) == lineup.without(Lineup.first(count)).is_empty()
  }

  lineups = List.filled_by(1 << count, bits => Lineup { bits: u8(bits) })
  prove every lineup: Lineup {
    lineup.bits >= lineups.size or lineups[lineup.bits] == lineup
  }

  lineups
}

pub fn Lineup.has(self, place: Int) -> Bool {
  0 <= place < max_stalls and (@bits >> place) & 1 == 1
}

pub fn Lineup.is_empty(self) -> Bool { @bits == 0 }

pub fn Lineup.plus(self, other: Lineup) -> Lineup {
  claim every place: Place { result.has(place) == (@has(place) or other.has(place)) }

  Lineup { bits: @bits | other.bits }
}

pub fn Lineup.among(self, other: Lineup) -> Lineup {
  claim every place: Place { result.has(place) == (@has(place) and other.has(place)) }

  Lineup { bits: @bits & other.bits }
}

pub fn Lineup.without(self, other: Lineup) -> Lineup {
  claim every place: Place { result.has(place) == (@has(place) and not other.has(place)) }

  Lineup { bits: @bits & ~other.bits }
}

pub fn Lineup.toggled(self, place: Place) -> Lineup {
  claim every other: Place { (result.has(other) != @has(other)) == (other == place) }

  Lineup { bits: @bits ^ Lineup.only(place).bits }
}

pub fn Lineup.places(self) -> List<Place> {
  claim every place: Place { result.has(place) == @has(place) }
  claim result.is_empty() == @is_empty()
  claim every at in 1..result.size { result[at - 1] < result[at] }

  var places = List<Place>()
  for place in 0..max_stalls {
    if @has(place) { places.push(place) }
  }

  places
}
