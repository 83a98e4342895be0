// The state of the night that's being played.
import storage
import ./game { Advice, Game }
import ./late_seals { with_late_seal }
import ./lineup { Lineup, Place }
import ./market { Lanterns }
import ./nights { Night }
import ./progress { Progress }
import ./saving
import ./sound
import ./stalls { total_draw }
import ./wiring { Wiring }

// A move that can't be saved has a notice of its own, and this would only repeat it.
live last_night = storage.slot("night-market.night", Night.monday, shows_notice: false)

// A reload stays in this tab's night, whichever has been chosen in another.
live tabs_night =
  storage.slot("night-market.tab", Night.monday, area: :session, shows_notice: false)

// This night as it was last saved or loaded.
var progress = saving.week.progress(@tabs_night.found else @last_night.value)

pub var game = @progress.resumed()
pub var switches = @progress.resumed_switches()

// This goes up whenever the game is replaced, for whatever has to start over with it.
pub var sitting = 0

// Whether the power has only just come on, as opposed to being looked up in the notebook.
pub var is_fresh = false

pub live night = @progress.night
pub live market_number = @progress.number
pub live stalls = @game.market.stalls
pub live evidence = @game.evidence()
pub live load = total_draw(@stalls, @switches)
pub live prospect = @game.prospect(@switches)

// Whether the drawing fits each trial, and how many it does.
pub live fits = @evidence.trials.map(trial => @evidence.fits(@game.drawing, trial))
pub live fitting = @fits.count(does => does)

// The stalls that the drawing says would go dark, with the switches as they are.
pub live predicted = @evidence.dark(@game.drawing, @switches)

// What the switches are known to do. Nothing is secret once the night is over.
pub live seen = if @game.is_over() {
  some(@game.market.sighting(@switches))
} else {
  @game.trial_of(@switches)?.seen
}

// A tab that has missed another's save catches up instead, and returns false.
fn store(latest: Progress) -> Bool {
  @tabs_night.set(@night)
  is_kept = saving.keep(latest, @progress)
  if is_kept { @progress = latest } else { catch_up() }
  is_kept
}

fn save() { _ = store(@progress.updated(@game, @switches)) }

fn resume(saved: Progress) {
  @progress = saved
  @game = saved.resumed()
  @switches = saved.resumed_switches()
  @is_fresh = false
  @sitting += 1
}

// Another tab may have saved, perhaps in this same night.
pub fn catch_up() {
  saving.read_again()
  saved = saving.week.progress(@night)
  if saved != @progress { resume(saved) }
}

pub fn best_on(other: Night) -> Lanterns { saving.week.progress(other).best_score() }

pub fn go_to(chosen: Night) {
  @tabs_night.set(chosen)
  if chosen == @night { return }
  resume(saving.week.progress(chosen))
  @last_night.set(chosen)
}

// Returns false if the tab was behind, and has caught up instead.
pub fn deal_market(number: u32) -> Bool {
  next = with_late_seal(@progress, @game).with_market(number)
  if not store(next) { return false }
  resume(next)
  true
}

pub fn set_switches(lineup: Lineup) {
  @switches = lineup
  @is_fresh = false
  save()
}

pub fn flip(place: Place) {
  set_switches(@switches.toggled(place))
  sound.click()
}

fn power_on() {
  @is_fresh = true
  save()
  blown = @seen?.blown else 0
  if blown > 0 { sound.blow(blown) } else { sound.chime(@switches.places()) }
}

pub fn try_switches() {
  if not @game.can_try(@switches) { return }
  @game.record(@switches)
  power_on()
}

pub fn redraw(drawing: Wiring) {
  @game.redraw(drawing)
  save()
}

pub fn ask_auntie() -> Advice? {
  advice = try @game.ask_auntie()
  match advice {
    :reread(lineup) | :remembers(lineup) => set_switches(lineup)
    :looks_right => {}
  }

  advice
}

pub fn open_market() {
  @game.open(@switches)
  power_on()
}
