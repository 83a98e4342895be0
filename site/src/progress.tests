import ./layout { arrange }
import ./wiring { Outlet }

type Step = attempt(Lineup) | ask | add_cord(Outlet) | open(Lineup)

test "any game resumes just as it was" (steps: List<Step>) {
  start = Progress { night: :tuesday }
  var played = start.resumed()
  for step in steps {
    match step {
      :attempt(lineup) => played.record(lineup.among(Lineup.first(5)))
      :ask => _ = played.ask_auntie()
      :add_cord(cord) => {
        var drawing = copy played.drawing
        drawing.add_cord(cord, 5)
        played.redraw(drawing)
      }
      :open(lineup) => played.open(lineup.among(Lineup.first(5)))
    }
  }

  text = json.encode(start.updated(played, Lineup {}))
  expect json.try_decode<Progress>(text)?.resumed() == played
}

test "whatever a saved night holds, it resumes as a game that the page can draw" (saved: Progress) {
  resumed = saved.resumed()
  stalls = resumed.market.stalls
  expect arrange(resumed.drawing).wires.size == stalls.size + resumed.drawing.cords.size
  for lineup in resumed.notebook.map(trial => trial.lineup) + [saved.resumed_switches()] {
    expect lineup.places().all(place => place < stalls.size)
  }
}
