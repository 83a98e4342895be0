// Changes to the player's drawing, each of which can be undone.
import extra/undo { History }
import ./play
import ./wiring { Outlet, Plug, Rating, Wiring }

const new_cord_rating = 10

// The plug that's in the player's hand. It stays in its outlet until it's put in another.
pub var held: Plug? = none

var history = History<Wiring>.new()

pub live drawing = play.game.drawing
pub live can_undo = @history.can_undo()
pub live can_redo = @history.can_redo()

task start_over {
  restart on play.sitting

  @history.clear()
  @held = none
}

fn change(make_change: fn(edit Wiring)) {
  var next = copy @drawing
  make_change(edit next)
  if next != @drawing { @history.record(@drawing) }
  show(next)
}

fn show(next: Wiring) {
  @held = none
  play.redraw(next)
}

pub fn undo() {
  var next = copy @drawing
  if @history.undo(edit next) { show(next) }
}

pub fn redo() {
  var next = copy @drawing
  if @history.redo(edit next) { show(next) }
}

pub fn add_cord() {
  cord = @drawing.unused_cord() else return
  change(it => it.add_cord(cord, new_cord_rating))
}

pub fn remove_cord(cord: Outlet) { change(it => it.remove_cord(cord)) }

pub fn set_rating(outlet: Outlet, amps: Int) {
  rating = Rating.of(amps) else return
  change(it => it.set_rating(outlet, rating))
}

pub fn hold(plug: Plug) { @held = plug }

pub fn let_go() { @held = none }

pub fn can_plug_into(outlet: Outlet) -> Bool {
  @held is some(plug) and @drawing.can_plug_in(plug, outlet)
}

pub fn plug_into(outlet: Outlet) {
  plug = @held else return
  change(it => it.plug_in(plug, outlet))
}
