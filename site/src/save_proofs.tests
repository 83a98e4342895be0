// What the proofs in save_proofs.stet take for granted.
import ./old_week { old_week_key }
import ./progress { first_visit }
import ./save_keys { Key }
import ./seals { SavedSeal }

test "no two keys have the same name, and none is the old week's" {
  names = Key.every_one().map(key => key.name()) + [old_week_key]
  expect Set.of(names).size == names.size
}

test "any night reads back as it was written, under keys that a tab looks for" (saved: Progress) {
  expect json.try_decode<Progress>(json.encode(saved)) == saved
  empty = Snapshot { texts: Map() }
  writes = move_writes(empty, saved, first_visit(saved.night)) else panic("nothing else was saved")
  expect writes.keys().all(key => Key.every_one().has(key))
}

test "each prize that can be won outlasts any later game of its night" {
  night = Night.all[each(0..Night.all.size)]
  empty = Snapshot { texts: Map() }
  for spares in 0..=night.spares {
    won = Progress { night, seal: SavedSeal { spares }, best: 1 + spares % 3 }
    writes = move_writes(empty, won, first_visit(night)) else panic("nothing else was saved")
    var saves = empty.after(writes)
    saves.texts.retain((key, _) => Key.every_one().has(key))
    for later in [json.encode(Progress { night }), "["] {
      saves.texts[:game(night)] = later
      expect saves.progress(night).best == won.best and saves.progress(night).seal == won.seal
    }
  }
}
