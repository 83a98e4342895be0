// The notices that the save is damaged, or couldn't be written.
import widgets/toasts
import ./damage { DamageReport }
import ./play
import ./saving
import ./words

fn notice(report: DamageReport) -> Text {
  lost = report.damage.lost
  names = words.series(lost.map(night => "{night.label}"))
  if report.is_total {
    save = if lost.is_empty() { "The save" } else { "The save of {names}" }
    return "{save} couldn't be read, so the week starts afresh."
  }

  subject = if lost.is_empty() { "Any night in that part" } else { names }
  verb = if lost.size > 1 { "start" } else { "starts" }
  "Part of the save couldn't be read. {subject} {verb} afresh."
}

pub view DamageNotice() {
  // A toast that has a button goes when its caller stops, so this one can't outlast its damage.
  task tell {
    restart on play.damage_as_found?.damage

    text = notice(play.damage_as_found else return)
    _ = await toasts.show_with_button(text, "Got it", kind: :warning, duration: 0s)
  }

  task warn {
    run while not saving.unsaved.is_empty()

    text = "Your changes couldn't be saved on this device."
    _ = await toasts.show_with_button(text, "Got it", kind: :error, duration: 0s)
  }
}
