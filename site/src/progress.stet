// What's saved of a night. That's only the player's moves, which are played again to resume it, so
// the storage never holds the answer.
import json { Json }
import ./game { Game }
import ./lineup { Lineup }
import ./market { Lanterns }
import ./nights { Night, deal }
import ./seals { SavedSeal, higher, is_at_least }
import ./wiring { Wiring }

pub data Move { lineup: Lineup, is_tip: Bool }

// `number` says which of the night's markets this is. `seal` is the highest won in any, and `best`
// the most lanterns.
pub data Progress {
  night: Night,
  number: u32 = 1,
  moves: List<Move> = [],
  drawing: Wiring? = none,
  switches: Lineup = Lineup {},
  opened_with: Lineup? = none,
  seal: SavedSeal = SavedSeal {},
  best: Int = 0,
}

pub Move is Json
pub Progress is Json { is_saved = true }

// A newcomer finds two stalls switched on, so that their first press lights up the street.
pub fn first_visit(night: Night) -> Progress {
  Progress { night, switches: Lineup.first(if night == :monday { 2 } else { 0 }) }
}

// Whether the game is in this market, with this night's spares and no stall that isn't there.
spec fn Progress.is_for(self, game: Game) -> Bool {
  identical(game.market, deal(@night, @number))
    and game.budget == @night.spares
    and game.notebook.all(trial => game.market.offers(trial.lineup))
    and game.market.offers(game.verdict?.lineup else Lineup {})
}

spec fn Progress.records(self, game: Game) -> Bool {
  @is_for(game)
    and @moves == game.notebook.map(trial => Move { lineup: trial.lineup, is_tip: trial.is_tip })
    and identical(@drawing, some(game.drawing))
    and @opened_with == game.verdict?.lineup
}

// A score that nobody could win counts for nothing. Refusing to read it would lose the game too.
pub fn Progress.best_score(self) -> Lanterns { Lanterns.of(@best) else 0 }

pub fn Progress.best_seal(self) -> Size? {
  claim every number: Size {
    (result == number) == (@seal.spares == number and number <= @night.spares)
  }

  number = try Size.of(try @seal.spares)
  if number <= @night.spares { number } else { none }
}

// Whether `later` has the higher of this night's seal and the game's, so none is lost or made up.
pub spec fn Progress.passes_seal_to(self, later: Progress, game: Game) -> Bool {
  kept = later.best_seal()
  is_at_least(kept, @best_seal())
    and is_at_least(kept, game.seal())
    and (kept == @best_seal() or kept == game.seal())
}

pub fn Progress.updated(self, game: Game, switches: Lineup) -> Progress {
  // No score that was won is lost, and none is made up.
  spec won = game.verdict?.lanterns() else 0
  claim won <= result.best <= 3 and (result.best == won or result.best == @best)
  claim if @best <= 3 { result.best >= @best }

  claim result.night == @night and result.number == @number and result.switches == switches
  claim if @is_for(game) { result.records(game) }
  claim if game.budget == @night.spares { @passes_seal_to(result, game) }

  Progress {
    ..self,
    moves: game.notebook.map(trial => Move { lineup: trial.lineup, is_tip: trial.is_tip }),
    drawing: game.drawing,
    switches,
    opened_with: game.verdict?.lineup,
    seal: SavedSeal { spares: higher(@best_seal(), game.seal()) },
    best: max(@best_score(), game.verdict?.lanterns() else 0),
  }
}

// Only the night's prizes go on to its next market.
pub fn Progress.with_market(self, number: u32) -> Progress {
  claim result.night == @night and result.best_score() == @best_score()
  claim result.best_seal() == @best_seal()

  // Everyone starts a market alike, whatever they had played.
  claim result.number == number
  claim if result.resumed() returns game {
    identical(game, Game(deal(@night, number), @night.spares))
  }

  Progress { night: @night, number, seal: SavedSeal { spares: @best_seal() }, best: @best_score() }
}

// Saved text can be edited by hand, so stalls that the night doesn't have are left out.
pub fn Progress.resumed(self) -> Game {
  claim @is_for(result)
  claim if @moves.is_empty() and @drawing is none and @opened_with is none {
    identical(result, Game(deal(@night, @number), @night.spares))
  }

  // A game that was saved comes back just as it was, so a reload gives back no spare.
  claim every played: Game {
    if @records(played) { identical(result, played) }
  }

  var game = Game(deal(@night, @number), @night.spares)
  for at, move in @moves {
    invariant @is_for(game) and not game.is_over()
    invariant at > 0 or identical(game, Game(deal(@night, @number), @night.spares))
    invariant every played: Game {
      if @records(played) { has_replayed(game, played, at) }
    }

    spec before = game
    game.record(move.lineup.among(@street()), is_tip: move.is_tip)
    prove every played: Game {
      if @records(played) { has_replayed(game, played, at + 1) }
    } by {
      spec trial = played.notebook[at]
      prove move.lineup == trial.lineup and move.is_tip == trial.is_tip
      prove move.lineup.among(@street()) == trial.lineup
      prove before.spares >= if trial.is_tip { 2 } else { 1 }

      // The move could be afforded when it was first made, so it's allowed again.
      prove game.notebook == before.notebook + [trial]
    }
  }

  prove every played: Game {
    if @records(played) {
      game.notebook == played.notebook and game.spares == played.spares
    }
  }

  if @drawing is some(drawing) { game.redraw(drawing) }
  prove every played: Game {
    if @records(played) { identical(game.drawing, played.drawing) }
  }

  prove every played: Game {
    if @records(played) and @opened_with is some(lineup) { lineup.among(@street()) == lineup }
  }

  if @opened_with is some(lineup) { game.open(lineup.among(@street())) }
  game
}

spec fn has_replayed(game: Game, played: Game, count: Int) -> Bool {
  game.notebook == played.notebook[..count]
}

pub fn Progress.resumed_switches(self) -> Lineup { @switches.among(@street()) }

fn Progress.street(self) -> Lineup { Lineup.first(@night.stalls) }
