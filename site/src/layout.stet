// Where a wiring's boxes and wires go. Across is in percent of the street's width, and down is in
// pixels from the pavement. The generator is at the bottom, and each cord is a row above its
// source.
import ./wiring { Outlet, Plug, Wiring }

pub const box_height = 58.0
const row_height = 96.0
const headroom = 66.0

// A box is at most a quarter of the street wide, so it takes two of these columns.
const column_width = 12.5

pub data Point { x: F64, y: F64 }

// `top` is the middle of the box's top edge, where the wires go in.
pub data Spot { key outlet: Outlet, top: Point }

pub data Wire { key plug: Plug, outlet: Outlet, from: Point, to: Point }

pub data Layout { height: F64, spots: List<Spot>, wires: List<Wire> }

// The page stretches a layout to fill the ground, so it takes heights as shares of the whole.
pub fn Layout.percent(self, pixels: F64) -> F64 { pixels * 100.0 / @height }

pub fn arrange(wiring: Wiring) -> Layout {
  depth = wiring.distance(wiring.farthest_first()[0])
  floor = headroom + row_height * F64(max(depth, 1))

  var spots: List<Spot> = [Spot { outlet: :generator, top: Point { x: 50.0, y: floor } }]
  for row in 1..=depth {
    cords = wiring.outlets().filter(outlet => wiring.distance(outlet) == row)
    spots.append(place_row(wiring, cords, floor - F64(row) * row_height, spots))
  }

  // The Tab key follows the wires' order, so that's kept the same as the street's.
  var wires = spots.flat_map(spot => wires_into(wiring, spot, spots))
  wires.sort_by(wire => wiring.plugs().find(wire.plug) else panic("every wire has a plug"))
  Layout { height: floor + box_height, spots, wires }
}

// Each cord takes the free column that suits it best. Four only fit if they leave no gaps.
fn place_row(wiring: Wiring, cords: [Outlet], y: F64, below: [Spot]) -> List<Spot> {
  var free: List<Int> = if cords.size == 4 { [1, 3, 5, 7] } else { [1, 2, 3, 4, 5, 6, 7] }
  var row = List<Spot>()
  for cord in cords {
    best = free.min_by(column => awkwardness(wiring, cord, in_column(column, y), below))
    chosen = best else panic("two boxes rule out at most six of the seven columns")
    free.retain(column => (column - chosen).abs() >= 2)
    row.push(Spot { outlet: cord, top: in_column(chosen, y) })
  }

  row
}

fn in_column(column: Int, y: F64) -> Point { Point { x: F64(column) * column_width, y } }

// A box should be near its own stalls, and shouldn't cover a wire that only passes by.
fn awkwardness(wiring: Wiring, cord: Outlet, top: Point, below: [Spot]) -> Int {
  places = wiring.stalls_on(cord).places()
  ideal = places.sum(place => under_stall(wiring, place).x) / F64(max(places.size, 1))
  var score = (top.x - ideal).abs()
  for place, socket in wiring.sockets {
    target = below.first_where(spot => spot.outlet == socket) else continue
    start = under_stall(wiring, place).x
    passes_at = start + (target.top.x - start) * (top.y + box_height / 2.0) / target.top.y
    score += 3.0 * max(0.0, 17.0 - (passes_at - top.x).abs())
  }

  score.to_int_clamped(0, 1000)
}

fn under_stall(wiring: Wiring, place: Int) -> Point {
  Point { x: (F64(place) + 0.5) * 100.0 / F64(wiring.sockets.size), y: 0.0 }
}

// The wires go in side by side, in the order that they come from, so that they don't cross.
fn wires_into(wiring: Wiring, spot: Spot, spots: [Spot]) -> List<Wire> {
  var wires = wiring.plugs_in(spot.outlet).map(plug => Wire {
    plug,
    outlet: spot.outlet,
    from: start_of(wiring, plug, spots),
    to: spot.top,
  })

  wires.sort_with((left, right) => left.from.x < right.from.x)
  count = F64(wires.size)
  for at, edit wire in wires { wire.to.x += ((F64(at) + 0.5) / count - 0.5) * 10.0 }
  wires
}

fn start_of(wiring: Wiring, plug: Plug, spots: [Spot]) -> Point {
  match plug {
    :stall(place) => under_stall(wiring, place)
    :cord(cord) => {
      own = spots.first_where(spot => spot.outlet == cord) else panic("every cord has a spot")
      own.top
    }
  }
}

// A cord's wire runs down behind its box, so it leaves from the bottom however far it's stretched.
pub fn Wire.path_to(self, end: Point) -> Text {
  drop = if @plug is :cord(_) { box_height } else { 0.0 }
  start = @from.y + drop / 4.0
  "M{@from.x.to_fixed(1)} {start.to_fixed(0)} {curve(Point { ..@from, y: @from.y + drop }, end)}"
}

// Part of an SVG path that leaves and arrives straight down.
fn curve(from: Point, to: Point) -> Text {
  (left, right, bend) = (from.x.to_fixed(1), to.x.to_fixed(1), ((from.y + to.y) / 2.0).to_fixed(0))
  "L{left} {from.y.to_fixed(0)} C{left} {bend} {right} {bend} {right} {to.y.to_fixed(0)}"
}
