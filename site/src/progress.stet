// What's saved of a night. That's only the player's moves, which are played again to resume it, so
// the storage never holds the answer.
import json { Json }
import ./game { Game }
import ./lineup { Lineup }
import ./nights { Night, deal }
import ./wiring { Wiring }

pub data Move { lineup: Lineup, is_tip: Bool }

// `number` says which of the night's markets this is, and `best` is the most lanterns won in any.
pub data Progress {
  night: Night,
  number: u32 = 1,
  moves: List<Move> = [],
  drawing: Wiring? = none,
  switches: Lineup = Lineup {},
  opened_with: Lineup? = none,
  best: Int = 0,
}

pub data Week { nights: List<Progress> = [] }

pub Move is Json
pub Progress is Json
pub Week is Json

pub fn Week.progress(self, night: Night) -> Progress {
  @nights.first_where(saved => saved.night == night) else first_visit(night)
}

// A newcomer finds two stalls switched on, so that their first press lights up the street.
fn first_visit(night: Night) -> Progress {
  Progress { night, switches: Lineup.first(if night == :monday { 2 } else { 0 }) }
}

pub fn Week.keep(edit self, progress: Progress) {
  @nights.retain(saved => saved.night != progress.night)
  @nights.push(progress)
}

pub fn Progress.updated(self, game: Game, switches: Lineup) -> Progress {
  claim result.best >= @best

  Progress {
    ..self,
    moves: game.notebook.map(trial => Move { lineup: trial.lineup, is_tip: trial.is_tip }),
    drawing: game.drawing,
    switches,
    opened_with: game.verdict?.lineup,
    best: max(@best, game.verdict?.lanterns() else 0),
  }
}

// Saved text can be edited by hand, so stalls that the night doesn't have are left out.
pub fn Progress.resumed(self) -> Game {
  var game = Game(deal(@night, @number), @night.spares)
  for move in @moves {
    game.record(move.lineup.among(@street()), is_tip: move.is_tip)
  }

  if @drawing is some(drawing) { game.redraw(drawing) }
  if @opened_with is some(lineup) { game.open(lineup.among(@street())) }
  game
}

pub fn Progress.resumed_switches(self) -> Lineup { @switches.among(@street()) }

fn Progress.street(self) -> Lineup { Lineup.first(@night.stalls) }
