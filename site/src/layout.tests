import ./lineup { Place }

test "every plug has a wire down to its outlet, and no boxes overlap" (
  cords: List<(Outlet, Outlet)>,
  stalls: List<(Place, Outlet)>,
) {
  var tree = Wiring(8, 10)
  for (cord, source) in cords {
    tree.add_cord(cord, 5)
    tree.plug_in(:cord(cord), source)
  }

  for (place, outlet) in stalls { tree.plug_in(:stall(place), outlet) }

  found = arrange(tree)
  expect found.spots.size == tree.outlets().size
  for plug in tree.plugs() {
    expect found.wires.count(wire => wire.plug == plug and tree.outlet_of(plug) == wire.outlet) == 1
  }

  for at, spot in found.spots {
    for wire in found.wires.filter(wire => wire.outlet == spot.outlet) {
      expect wire.from.y < wire.to.y and wire.to.y == spot.top.y
      expect (wire.to.x - spot.top.x).abs() < 5.0
    }

    for other in found.spots[..at] {
      expect (spot.top.x - other.top.x).abs() >= 25.0
        or (spot.top.y - other.top.y).abs() > box_height
    }
  }
}
