// What's proved of a save and the reading that follows it. None of this is ever run.
import json
import ./damage { untold_damage }
import ./nights { Night }
import ./progress { Progress }
import ./save_keys { Source, Writes, sources }
import ./seals { is_at_least }
import ./snapshot { Snapshot, are_alike }
import ./writes { move_writes, save_just }

spec fn reads_back(saved: Progress) -> Bool {
  json.try_decode<Progress>(json.encode(saved)) == saved
}

spec fn has_prizes_of(later: Progress, earlier: Progress) -> Bool {
  later.best_score() >= earlier.best_score() and is_at_least(later.best_seal(), earlier.best_seal())
}

// A tab works out its writes from what it has seen, and they land on whatever is there by `now`.
pub proof fn spares_other_nights(now: Snapshot, writes: Writes, latest: Progress, other: Night) {
  require save_just(writes, latest) and now.after(writes) returns _
  require other != latest.night
  claim now.after(writes).progress(other) == now.progress(other)

  later = now.after(writes)
  prove later.texts.get(:game(other)) == now.texts.get(:game(other))
  prove every count: Int {
    later.texts.has(:lanterns(other, count)) == now.texts.has(:lanterns(other, count))
  }

  prove every spares: Int {
    later.texts.has(:seal(other, spares)) == now.texts.has(:seal(other, spares))
  }

  prove later.lanterns(other) == now.lanterns(other)
  prove later.seal(other) == now.seal(other)
}

// Whether no later game can lower these prizes, since each has its key.
spec fn secures(stored: Snapshot, won: Progress) -> Bool {
  stored.lanterns(won.night) >= won.best_score()
    and is_at_least(stored.seal(won.night), won.best_seal())
}

// A save secures its own prizes and leaves all others secure, and those are the least that's shown.
pub proof fn lowers_no_prize(now: Snapshot, writes: Writes, latest: Progress, won: Progress) {
  require save_just(writes, latest) and now.after(writes) returns _
  claim secures(now.after(writes), latest)
  claim if secures(now, won) { secures(now.after(writes), won) }
  claim if secures(now, won) { has_prizes_of(now.progress(won.night), won) }

  later = now.after(writes)
  prove latest.best_score() == 0 or later.texts.has(:lanterns(latest.night, latest.best_score()))
  prove if latest.best_seal() is some(spares) { later.texts.has(:seal(latest.night, spares)) }
  prove later.lanterns(latest.night) >= latest.best_score()
  prove is_at_least(later.seal(latest.night), latest.best_seal())
  prove every count: Int {
    if now.texts.has(:lanterns(won.night, count)) { later.texts.has(:lanterns(won.night, count)) }
  }

  prove every spares: Int {
    if now.texts.has(:seal(won.night, spares)) { later.texts.has(:seal(won.night, spares)) }
  }
}

// A night that's saved with all the prizes that it had reads back as it was saved.
pub proof fn keeps_the_night(seen: Snapshot, writes: Writes, latest: Progress) {
  require save_just(writes, latest) and reads_back(latest)
  require has_prizes_of(latest, seen.progress(latest.night))
  claim are_alike(seen.after(writes).progress(latest.night), latest)

  (night, later) = (latest.night, seen.after(writes))
  prove later.texts.get(:game(night)) == json.encode(latest)
  prove later.own_game(night) == latest
  prove seen.lanterns(night) <= latest.best_score()
    and is_at_least(latest.best_seal(), seen.seal(night))
  prove later.lanterns(night) <= latest.best_score()
  prove is_at_least(latest.best_seal(), later.seal(night))
}

// Once a night is saved, there's no more notice of the damage that its tab had seen.
pub proof fn ends_the_notice(seen: Snapshot, latest: Progress, known: Progress, source: Source) {
  require reads_back(latest)
  claim if move_writes(seen, latest, known) is some(writes) {
    untold_damage(seen.after(writes), source) is none
  }

  prove sources.has(source)
}
