// What a move writes to the browser's storage.
import json
import ./damage { are_silenced, silencing_writes }
import ./progress { Progress }
import ./save_keys { Key, Writes }
import ./snapshot { Snapshot }

// A move saves its night, and ends the notice of any damage. `known` is the night as the tab last
// saw it. If another tab has changed that night since, its work stays, and this returns none.
pub fn move_writes(seen: Snapshot, latest: Progress, known: Progress) -> Writes? {
  claim (result is none) == (seen.progress(latest.night) != known)
  claim if result is some(writes) { save_just(writes, latest) }
  claim if result is some(writes) { are_silenced(seen, writes, saved: latest.night) }

  if seen.progress(latest.night) != known { return none }
  joined(night_writes(latest), silencing_writes(seen, saved: latest.night))
}

fn night_writes(latest: Progress) -> Writes {
  var writes = Writes()
  writes[:game(latest.night)] = json.encode(latest)
  if latest.best_score() > 0 { writes[:lanterns(latest.night, latest.best_score())] = "won" }
  if latest.best_seal() is some(spares) { writes[:seal(latest.night, spares)] = "won" }
  writes
}

// They have this night's game and its prizes, touch no other night, and take no prize away.
pub spec fn save_just(writes: Writes, latest: Progress) -> Bool {
  night = latest.night
  writes.get(:game(night)) == some(some(json.encode(latest)))
    and (latest.best_score() == 0 or writes.has(:lanterns(night, latest.best_score())))
    and (latest.best_seal() is not some(spares) or writes.has(:seal(night, spares)))
    and every key: Key {
      match key {
        :game(owner) => owner == night or not writes.has(key)
        :lanterns(owner, count) => not writes.has(key)
          or (owner == night and count == latest.best_score() and writes.get(key) != some(none))
        :seal(owner, spares) => not writes.has(key)
          or (owner == night and latest.best_seal() == spares and writes.get(key) != some(none))
        :told(_) | :unread => true
      }
    }
}

pub fn joined(take earlier: Writes, later: Writes) -> Writes {
  claim every key: Key {
    result.get(key) == if later.has(key) { later.get(key) } else { (old earlier).get(key) }
  }

  for key, text in later { earlier[key] = text }
  earlier
}
