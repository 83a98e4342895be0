// The one file that passes the nights to and from the browser's storage. save_keys.stet names the
// keys, snapshot.stet reads what's under them, and writes.stet says what a move writes.
import storage
import ./damage { report_damage }
import ./old_week { OldWeek, old_week_key, read_old_week }
import ./play
import ./progress { Progress }
import ./save_keys { Key, Writes, key_prefix }
import ./snapshot { Snapshot }
import ./writes { joined, move_writes }

const keys = Key.every_one()

live old_week = storage.slot(
  old_week_key,
  OldWeek {},
  from_text: text => read_old_week(text),
  on.outside_change: play.catch_up(),
)

live other_tabs = storage.watch(key_prefix, on.outside_change: play.catch_up())

var texts = read_texts()

// What the browser wouldn't store. It counts in this tab, and is tried again with each move.
pub var unsaved = Writes()

// How many moves this tab has tried to save, whether or not they were kept.
pub var attempts = 0

live seen = Snapshot { texts: @texts, old_week: @old_week.value }.after(@unsaved)
pub live week = @seen.week()
pub live damage_report = report_damage(@seen)

fn read_texts() -> Map<Key, Text> {
  var found = Map<Key, Text>()
  for key in keys {
    if Storage.get(:local, key.name()) is some(text) { found[key] = text }
  }

  found
}

pub fn read_again() {
  (before, now) = (@texts, read_texts())
  @texts = now

  // What couldn't be stored gives way to whatever has been since.
  @unsaved.retain((key, _) => now.get(key) == before.get(key))
  @old_week.read_again()
}

// Returns false, and saves nothing, if the night is no longer as `known` has it.
pub fn keep(latest: Progress, known: Progress) -> Bool {
  @attempts += 1
  read_again()
  writes = move_writes(@seen, latest, known) else return false
  var refused = Writes()
  for key, text in joined(@unsaved, writes) {
    if not Storage.set(:local, key.name(), text) { refused[key] = text }
  }

  (@texts, @unsaved) = (read_texts(), refused)
  true
}
