// Reading the nights from what's in the browser's storage.
import json
import ./nights { Night }
import ./old_week { OldWeek }
import ./progress { Progress, first_visit }
import ./save_keys { Key, Writes }
import ./seals { SavedSeal, higher }

// The storage as a tab last read it. `old_week` says how each night stood before it had any keys,
// which for a new player is as on a first visit.
pub data Snapshot { texts: Map<Key, Text>, old_week: OldWeek = OldWeek {} }

// The storage as it will be once these have been written.
pub fn Snapshot.after(self, writes: Writes) -> Snapshot {
  claim identical(result.old_week, @old_week)
  claim every key: Key {
    result.texts.get(key) == (writes.get(key) else @texts.get(key))
  }

  var texts = copy @texts
  for key, written in writes {
    if written is some(text) { texts[key] = text } else { _ = texts.swap_remove(key) }
  }

  Snapshot { ..self, texts }
}

// A night's own game replaces the one that it had before, but prizes count wherever they are.
pub fn Snapshot.progress(self, night: Night) -> Progress {
  claim result.night == night

  // Nothing that an earlier version saved is lost, and no prize is added to it.
  claim if every key: Key { not @texts.has(key) or not key.belongs_to(night) } {
    are_alike(result, @old_week.progress(night))
  }

  earlier = @old_week.progress(night)
  game = if @texts.has(:game(night)) {
    @own_game(night) else first_visit(night)
  } else {
    copy earlier
  }

  Progress {
    ..game,
    seal: SavedSeal { spares: higher(higher(game.best_seal(), earlier.best_seal()), @seal(night)) },
    best: max(max(game.best_score(), earlier.best_score()), @lanterns(night)),
  }
}

pub fn Snapshot.own_game(self, night: Night) -> Progress? {
  saved = try json.try_decode<Progress>(try @texts.get(:game(night)))
  if saved.night == night { saved } else { none }
}

pub fn Snapshot.lanterns(self, night: Night) -> Int {
  claim result == 0 or (1 <= result <= 3 and @texts.has(:lanterns(night, result)))
  claim every count in 1..=3 { count <= result or not @texts.has(:lanterns(night, count)) }

  for count in reverse 1..=3 {
    if @texts.has(:lanterns(night, count)) { return count }
  }

  0
}

pub fn Snapshot.seal(self, night: Night) -> Size? {
  claim if result is some(spares) { spares <= night.spares and @texts.has(:seal(night, spares)) }
  claim every spares in 0..=night.spares {
    spares <= (result else -1) or not @texts.has(:seal(night, spares))
  }

  for spares in reverse 0..=night.spares {
    if @texts.has(:seal(night, spares)) { return spares }
  }

  none
}

// The same game and the same prizes. A saved score or seal that nobody could win may differ.
pub spec fn are_alike(one: Progress, other: Progress) -> Bool {
  one == Progress { ..other, seal: one.seal, best: one.best }
    and one.best_score() == other.best_score()
    and one.best_seal() == other.best_seal()
}

// All six nights, in order. They're read once, and looked up many times.
pub type Week { nights: List<Progress> }

pub fn Snapshot.week(self) -> Week {
  claim every night: Night { result.progress(night) == @progress(night) }

  Week { nights: Night.all.map(night => @progress(night)) }
}

pub fn Week.progress(self, night: Night) -> Progress { @nights[Int(night)] }
