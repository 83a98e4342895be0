// What the proofs in saves.stet take for granted.

test "no two keys have the same name, and none is the old week's" {
  names = Key.every_one().map(key => key.name()) + [week_key]
  expect Set.of(names).size == names.size
}

test "any night reads back as it was written, under keys that a tab looks for" (saved: Progress) {
  expect json.try_decode<Progress>(json.encode(saved)) == saved
  empty = Saves { old_week: OldWeek {}, texts: Map() }
  writes = empty.keep(saved, first_visit(saved.night)) else panic("nothing else was saved")
  expect writes.keys().all(key => Key.every_one().has(key))
}

test "each prize that can be won outlasts any later game of its night" {
  night = Night.all[each(0..Night.all.size)]
  empty = Saves { old_week: OldWeek {}, texts: Map() }
  for spares in 0..=night.spares {
    won = Progress { night, seal: SavedSeal { spares }, best: 1 + spares % 3 }
    writes = empty.keep(won, first_visit(night)) else panic("nothing else was saved")
    var saves = empty.after(writes)
    saves.texts.retain((key, _) => Key.every_one().has(key))
    for later in [json.encode(Progress { night }), "["] {
      saves.texts[:game(night)] = later
      expect saves.progress(night).best == won.best and saves.progress(night).seal == won.seal
    }
  }
}
