// The notices that the save is damaged, or couldn't be written.
import widgets/toasts
import ./damage { DamageReport }
import ./nights { Night }
import ./saving
import ./snapshot { Week }
import ./words

// A link saves as the page opens, which silences damage before anyone could have read of it. So its
// tab holds on to what the link found, until there's a move in any tab or new damage.
data Held { report: DamageReport, week: Week, attempts: Int }

var held: Held? = none

live shown = if @held is some(held) { some(held.report) } else { saving.damage_report }

// `save` returns whether it saved.
pub fn keep_up_through(save: fn() -> Bool) {
  (found, week) = (saving.damage_report, saving.week)
  if save() and found is some(report) { @held = Held { report, week, attempts: saving.attempts } }
}

task let_go {
  run while @held is not none
  restart on saving.attempts, saving.week, saving.damage_report

  if @held is some(held) and is_outdated(held) { @held = none }
}

fn is_outdated(hold: Held) -> Bool {
  saving.attempts != hold.attempts
    or saving.damage_report is not none
    or has_been_played(saving.week, since: hold.week)
}

// Other links may have dealt meanwhile, but only a market that's been played in has a drawing
// saved.
fn has_been_played(week: Week, since: Week) -> Bool {
  Night.all.any(night => {
    saved = week.progress(night)
    saved.drawing is not none and saved != since.progress(night)
  })
}

fn notice(report: DamageReport) -> Text {
  lost = report.damage.lost
  names = words.series(lost.map(night => "{night.label}"))
  if report.is_total {
    save = if lost.is_empty() { "The save" } else { "The save of {names}" }
    return "{save} couldn't be read, so the week starts afresh."
  }

  subject = if lost.is_empty() { "Any night in that part" } else { names }
  verb = if lost.size > 1 { "start" } else { "starts" }
  "Part of the save couldn't be read. {subject} {verb} afresh."
}

pub view DamageNotice() {
  // A toast that has a button goes when its caller stops, so this one can't outlast its damage.
  task tell {
    restart on @shown?.damage

    text = notice(@shown else return)
    _ = await toasts.show_with_button(text, "Got it", kind: :warning, duration: 0s)
  }

  task warn {
    run while not saving.unsaved.is_empty()

    text = "Your changes couldn't be saved on this device."
    _ = await toasts.show_with_button(text, "Got it", kind: :error, duration: 0s)
  }
}
