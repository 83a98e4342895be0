// The drawing, with the controls that change it.
import icons { Icon }
import ./checker { Checker }
import ./diagram { Diagram }
import ./play
import ./plugs { Plugs }
import ./ranges { fitting_ratings }
import ./sketch
import ./wiring { Outlet, max_rating }
import ./words

fn guidance() -> Text {
  if sketch.held is not none { return "Now choose the box that it goes into." }
  if sketch.drawing.cords.size == 0 {
    return "When some stalls go dark together, add a cord for them."
  }

  if sketch.drawing.cords.any((cord, _) => sketch.drawing.plugs_in(cord).is_empty()) {
    return "Drag a plug onto a cord, or press one and then the other."
  }

  if play.switches.is_empty() { return "Switch on some stalls to see what it predicts." }
  if play.predicted.is_empty() { return "It predicts that this lineup holds." }
  "It predicts a blackout at {words.names(play.stalls, play.predicted)}."
}

pub view Editor() {
  <Diagram wiring={sketch.drawing}>
    view fuse(outlet) { <FuseField outlet={outlet}/> }
    <Plugs/>
  </Diagram>
  <Checker/>
  <div class="toolbar">
    <div class="caption">
      <h2>
        "Your drawing"
        <small>" · {play.night.cords.with_noun("cord is", "cords are")} buried here"</small>
      </h2>
      <p class="guidance">{guidance()}</p>
    </div>
    <button
      class="ghost icon"
      aria-label="Undo"
      data-tip="Undo"
      disabled={not sketch.can_undo}
      on.click={sketch.undo()}
    >
      <Icon name={icons.undo_2}/>
    </button>
    <button
      class="ghost icon"
      aria-label="Redo"
      data-tip="Redo"
      disabled={not sketch.can_redo}
      on.click={sketch.redo()}
    >
      <Icon name={icons.redo_2}/>
    </button>
    <button
      class="add"
      disabled={sketch.drawing.unused_cord() is none}
      on.click={sketch.add_cord()}
    >
      <Icon name={icons.cable}/>"Add a cord"
    </button>
  </div>
}

view FuseField(outlet: Outlet) {
  live rating = sketch.drawing.rating(outlet)

  if not play.evidence.trials.is_empty() { <FuseRange outlet={outlet}/> }
  <div class="stepper">
    <button
      class="plain"
      aria-label="Weaker fuse in {outlet.label}"
      disabled={@rating == 1}
      on.click={sketch.set_rating(outlet, @rating - 1)}
    >
      <Icon name={icons.minus}/>
    </button>
    <input
      inputmode="numeric"
      aria-label="{outlet.label} fuse, in amps"
      aria-describedby={if play.evidence.trials.is_empty() { none } else { "range-{outlet.name}" }}
      value={@rating}
      on.change={sketch.set_rating(outlet, value)}
    />
    <span class="unit" aria-hidden="true">"A"</span>
    <button
      class="plain"
      aria-label="Stronger fuse in {outlet.label}"
      disabled={@rating == max_rating}
      on.click={sketch.set_rating(outlet, @rating + 1)}
    >
      <Icon name={icons.plus}/>
    </button>
  </div>
  if outlet != :generator {
    <button
      class="plain remove"
      aria-label="Remove {outlet.label}"
      on.click={sketch.remove_cord(outlet)}
    >
      <Icon name={icons.x}/>
    </button>
  }
}

view FuseRange(outlet: Outlet) {
  live fitting = fitting_ratings(play.evidence, sketch.drawing, outlet)

  <p class="range" class.no-fit={@fitting is none} id="range-{outlet.name}">
    match @fitting {
      none => { <b>"no rating"</b> " fits" }
      some(range) if range.lowest == range.highest => { "fits " <b>"{range.lowest} alone"</b> }
      some(range) => { "fits " <b>"{range.lowest} to {range.highest}"</b> }
    }
  </p>
}
