// The plugs that lie over the drawing. One is moved by dragging it to a box, or by pressing it and
// then the box.
import browser
import icons { Icon }
import page
import extra/sortable/dragging
import ./layout { Point, arrange, box_height }
import ./play
import ./sketch
import ./wiring { Outlet, Plug }

// A plug that's dropped within this many pixels of a box goes into it.
const reach = 16

live plan = arrange(sketch.drawing)

fn owner(plug: Plug) -> Text {
  match plug {
    :stall(place) => play.stalls[place].trade.label
    :cord(cord) => cord.label
  }
}

fn outlet_near(pointer: dragging.Point) -> Outlet? {
  nearest = try sketch.drawing.outlets().min_by(outlet => pixels_from(outlet, pointer))
  if pixels_from(nearest, pointer) <= reach { nearest } else { none }
}

fn pixels_from(outlet: Outlet, pointer: dragging.Point) -> Int {
  box = page.rect(".box.outlet-{outlet.name}") else return Int.max_value()
  across = max(box.x - pointer.x, pointer.x - box.x - box.width)
  down = max(box.y - pointer.y, pointer.y - box.y - box.height)
  max(across, down).to_int_clamped(0, 10_000)
}

fn in_diagram(pointer: dragging.Point) -> Point? {
  area = try page.rect(".plugs")
  Point {
    x: (pointer.x - area.x) * 100.0 / area.width,
    y: (pointer.y - area.y) * @plan.height / area.height,
  }
}

// A typed rating only counts once it loses the focus, and a finger's drag doesn't take that.
fn finish_typing() {
  if document.query_selector("input:focus") is some(field) { field.blur() }
}

// The button that was pressed goes away, so the focus returns to the plug.
fn plug_by_press(outlet: Outlet) {
  plug = sketch.held else return
  sketch.plug_into(outlet)
  Window.focus_match(".plug", @plan.wires.find_where(wire => wire.plug == plug) else return)
}

pub view Plugs() {
  var hand: Point? = none
  var was_dragged = false

  fn lift(plug: Plug, pointer: dragging.Point) {
    sketch.hold(plug)
    @hand = in_diagram(pointer)
  }

  fn put_down(outlet: Outlet?) {
    if outlet is some(chosen) { sketch.plug_into(chosen) } else { sketch.let_go() }
    @hand = none
    @was_dragged = true
  }

  // A drag ends with a click, which mustn't pick the plug up again. A key's click has no count.
  fn press(plug: Plug, event: PointerEvent) {
    if @was_dragged and event.click_count > 0 { return }
    if sketch.held == plug { sketch.let_go() } else { sketch.hold(plug) }
  }

  live drag = dragging.drag<Plug>(
    on.lift: lift(value, @drag.pointer),
    on.follow: @hand = in_diagram(@drag.pointer),
    on.drop: put_down(outlet_near(@drag.pointer)),
    on.cancel: put_down(none),
  )

  <div class="plugs">
    for wire in @plan.wires {
      is_held = sketch.held == wire.plug
      spot = if is_held { @hand else wire.from } else { wire.from }
      is_dragged = is_held and @hand is not none
      if is_dragged {
        <svg
          class="slack"
          viewBox="0 0 100 {@plan.height}"
          preserveAspectRatio="none"
          aria-hidden="true"
        >
          <path d={wire.path_to(spot)}/>
        </svg>
      }
      <button
        class="plain plug outlet-{wire.outlet.name}"
        class.of-cord={wire.plug is :cord(_)}
        aria-label="{owner(wire.plug)} plug, in {wire.outlet.label}"
        aria-pressed={is_held}
        style.left="{spot.x}%"
        style.top="{@plan.percent(spot.y)}%"
        style.margin-top="{if wire.plug is :cord(_) and not is_dragged { box_height } else { 0.0 }}px"
        on.pointerdown={
          finish_typing()
          @was_dragged = false
          @drag.begin(wire.plug, event.handle, on_handle: true)
        }
        on.click={press(wire.plug, event)}
      >
        <Icon name={icons.plug}/>
      </button>
      if is_held { <Sockets/> }
    }
  </div>
}

// These come just after the plug that's held, so the Tab key reaches them next.
view Sockets() {
  for spot in @plan.spots {
    if sketch.can_plug_into(spot.outlet) {
      <button
        class="plain socket outlet-{spot.outlet.name}"
        style.left="{spot.top.x}%"
        style.top="{@plan.percent(spot.top.y)}%"
        style.height="{box_height}px"
        on.click={plug_by_press(spot.outlet)}
      >
        "Plug into {spot.outlet.label}"
      </button>
    }
  }
}
