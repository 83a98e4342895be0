// Saved text that can't be read: finding it, and ending the notice of it once a move is made.
import ./nights { Night }
import ./progress { first_visit }
import ./save_keys { Key, Source, Writes, sources }
import ./snapshot { Snapshot }

// `lost` has the nights that the text names and that start afresh.
pub data Damage { text: Text, lost: List<Night> }

// All the damage together. `is_total` says that no night has anything to carry on with.
pub data DamageReport { damage: Damage, is_total: Bool }

pub fn report_damage(seen: Snapshot) -> DamageReport? {
  claim (result is none) == every source in sources { untold_damage(seen, source) is none }

  found = sources.filter_map(source => untold_damage(seen, source))
  if found.is_empty() { return none }
  lost = Night.all.filter(night => found.any(damage => damage.lost.has(night)))
  DamageReport {
    damage: Damage { text: found.map(damage => damage.text).join("\n"), lost },
    is_total: seen.old_week.nights.is_empty()
      and Night.all.all(night => seen.progress(night) == first_visit(night)),
  }
}

// The damage to one text, until a move has been made.
pub fn untold_damage(seen: Snapshot, source: Source) -> Damage? {
  found = try match source {
    :game(night) => damage_to_game(seen, night)
    :old_week => damage_to_old_week(seen)
  }

  if seen.texts.get(:told(source)) == found.text { none } else { found }
}

fn damage_to_game(seen: Snapshot, night: Night) -> Damage? {
  if seen.own_game(night) is not none { return none }
  Damage { text: try seen.texts.get(:game(night)), lost: [night] }
}

// A night that has been saved since has lost nothing by it.
fn damage_to_old_week(seen: Snapshot) -> Damage? {
  Damage { text, lost } = try copy seen.old_week.damage
  Damage { text, lost: lost.filter(night => not seen.texts.has(:game(night))) }
}

// Marks all the damage as told of, as one night is saved. The damaged texts are left where they
// are, since another tab may be saving over them right now.
pub fn silencing_writes(seen: Snapshot, saved: Night) -> Writes {
  claim are_only_marks(result) and are_silenced(seen, result, saved)

  var writes = Writes()
  for at, source in sources {
    invariant are_only_marks(writes)
    invariant every done in sources[..at] { tell_of(seen, writes, done) }
    invariant every later in sources[at..] { not writes.has(:told(later)) }

    damage = untold_damage(seen, source) else continue
    writes[:told(source)] = damage.text
    writes[:unread] = damage.text
  }

  // That night's game is sound again, so the same damage would be news.
  writes[:told(:game(saved))] = none
  writes
}

spec fn are_only_marks(writes: Writes) -> Bool {
  every key: Key { key is :told(_) | :unread or not writes.has(key) }
}

pub spec fn are_silenced(seen: Snapshot, writes: Writes, saved: Night) -> Bool {
  every source in sources { source == :game(saved) or tell_of(seen, writes, source) }
}

spec fn tell_of(seen: Snapshot, writes: Writes, source: Source) -> Bool {
  writes.get(:told(source)) == untold_damage(seen, source).map(damage => some(damage.text))
}
