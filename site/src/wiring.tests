import ./market { Market }
import ./model
import ./samples { chain, street }

test "the fuses come farthest first, each with all the stalls beyond it" {
  found = chain().fuses()
  expect found.map(fuse => fuse.rating) == [6, 8, 10]
  expect found.map(fuse => fuse.stalls.places()) == [[0, 1], [0, 1, 2], [0, 1, 2, 3]]
}

test "a plug is refused by its own cord, by one that it feeds, and by one that isn't there" {
  var wiring = chain()
  wiring.plug_in(:cord(:a), each(Outlet.a, Outlet.b, Outlet.c))
  expect wiring == chain()
}

test "removing a cord hands its plugs to the outlet that fed it" {
  var wiring = chain()
  wiring.remove_cord(:a)
  expect wiring.sockets == [:b, :b, :generator, :generator]
  expect wiring.outlet_of(:cord(:b)) == Outlet.generator
  expect wiring.unused_cord() == Outlet.a
}

test "saved text that has a loop isn't read" {
  text = json.encode(chain())
  expect json.try_decode<Wiring>(text) == chain()
  expect json.try_decode<Wiring>(text.replace(`"source":"generator"`, `"source":"b"`)) is none
}

type LowRating = Int where 1 <= it <= 15

type Edit =
  | move_stall(Place, Outlet)
  | move_cord(Outlet, Outlet)
  | rate(Outlet, LowRating)
  | add(Outlet, LowRating)
  | remove(Outlet)

test "after any edits, the blackouts are those of a plain model" (edits: List<Edit>) {
  var wiring = chain()
  for step in edits {
    match step {
      :move_stall(place, outlet) => wiring.plug_in(:stall(place), outlet)
      :move_cord(cord, outlet) => wiring.plug_in(:cord(cord), outlet)
      :rate(outlet, rating) => wiring.set_rating(outlet, rating)
      :add(cord, rating) => wiring.add_cord(cord, rating)
      :remove(cord) => wiring.remove_cord(cord)
    }
  }

  edited = Market { stalls: street, wiring }
  for lineup in Lineup.all(4) {
    expect edited.sighting(lineup) == model.sighting(edited, lineup)
  }
}
