// The state of the night that's being played.
import ./game { Advice, Game }
import ./lineup { Lineup, Place }
import ./nights { Night, deal }
import ./stalls { total_crowd, total_draw }
import ./wiring { Wiring }

pub var night = Night.monday
pub var game = Game(deal(:monday, 1), Night.monday.spares)
pub var switches = Lineup {}

// Whether the power has only just come on, as opposed to being looked up in the notebook.
pub var is_fresh = false

pub live stalls = @game.market.stalls
pub live load = total_draw(@stalls, @switches)
pub live crowd = total_crowd(@stalls, @switches)

// What the switches are known to do. Nothing is secret once the night is over.
pub live seen = if @game.is_over() {
  some(@game.market.sighting(@switches))
} else {
  @game.trial_of(@switches)?.seen
}

pub fn set_switches(lineup: Lineup) {
  @switches = lineup
  @is_fresh = false
}

pub fn flip(place: Place) { set_switches(@switches.toggled(place)) }

pub fn try_switches() {
  if not @game.can_try(@switches) { return }
  @game.record(@switches)
  @is_fresh = true
}

pub fn redraw(drawing: Wiring) { @game.redraw(drawing) }

pub fn ask_auntie() -> Advice? {
  advice = try @game.ask_auntie()
  match advice {
    :reread(lineup) | :remembers(lineup) => set_switches(lineup)
    :looks_right => {}
  }

  advice
}

pub fn open_market() {
  @game.open(@switches)
  @is_fresh = true
}
