// The seals of markets that were opened before there were any. Such a seal isn't in the save, so
// it's found by playing the saved game again. Its night's next move saves it.
import ./background
import ./game { Game }
import ./lineup { Lineup }
import ./nights { Night }
import ./play
import ./progress { Progress }
import ./saving
import ./seals { SavedSeal, higher }

// The nights that may have a late seal. Their switches don't matter.
live unsealed = Night.all
  .map(night => Progress { ..saving.week.progress(night), switches: Lineup {} })
  .filter(it => it.opened_with is not none and it.best_score() == 3 and it.best_seal() is none)

var found = Map<Night, Size?>()

// Dealing a market again is too slow to do as the list of nights opens.
task find {
  restart on @unsealed

  nights = @unsealed
  @found = if nights.is_empty() { Map() } else { await background.run(() => seals_in(nights)) }
}

fn seals_in(nights: [Progress]) -> Map<Night, Size?> {
  Map.of(nights, saved => (saved.night, saved.resumed().seal()))
}

// A night's highest seal, whether it's saved or late.
pub fn seal_on(night: Night) -> Size? {
  late = if night == play.night { play.game.seal() } else { @found.get(night) else none }
  higher(saving.week.progress(night).best_seal(), late)
}

// Dealing throws a game away, so its late seal has to go into the night's progress first.
pub fn with_late_seal(saved: Progress, game: Game) -> Progress {
  claim identical(result, Progress { ..saved, seal: result.seal })
  claim if game.budget == saved.night.spares { saved.passes_seal_to(result, game) }

  Progress { ..saved, seal: SavedSeal { spares: higher(saved.best_seal(), game.seal()) } }
}
