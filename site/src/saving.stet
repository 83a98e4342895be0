// The saved week, as it's read from the browser's storage and written back.
import storage
import ./old_week { OldWeek, read_old_week }
import ./play
import ./progress { Progress }
import ./saves { Key, Saves, Writes, week_key }

const keys = Key.every_one()

live old_week = storage.slot(
  week_key,
  OldWeek {},
  from_text: text => read_old_week(text),
  on.outside_change: play.catch_up(),
)

live other_tabs = storage.watch(week_key, on.outside_change: play.catch_up())

var texts = read_texts()

// What the browser wouldn't store. It counts in this tab, and is tried again with each move.
pub var unsaved = Writes()

live saves = Saves { old_week: @old_week.value, texts: @texts }.after(@unsaved)
pub live week = @saves.week()
pub live damage_report = @saves.damage_report()

fn read_texts() -> Map<Key, Text> {
  var found = Map<Key, Text>()
  for key in keys {
    if Storage.get(:local, key.name()) is some(text) { found[key] = text }
  }

  found
}

pub fn read_again() {
  (before, now) = (@texts, read_texts())
  @texts = now

  // What couldn't be stored gives way to whatever has been since.
  @unsaved.retain((key, _) => now.get(key) == before.get(key))
  @old_week.read_again()
}

// Returns false, and saves nothing, if the night is no longer as `known` has it.
pub fn keep(latest: Progress, known: Progress) -> Bool {
  read_again()
  writes = @saves.keep(latest, known) else return false
  var waiting = copy @unsaved
  for key, text in writes { waiting[key] = text }

  var refused = Writes()
  for key, text in waiting {
    if not Storage.set(:local, key.name(), text) { refused[key] = text }
  }

  (@texts, @unsaved) = (read_texts(), refused)
  true
}
