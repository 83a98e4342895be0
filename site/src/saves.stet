// How the week is laid out in the browser's storage.
//
// A browser has no lock on its storage, and a tab that's loading or busy hears of other tabs'
// writes late. So a move only writes what's safe to write over anything. Each night's game has a
// key of its own, and so does each prize, which is never taken back.
import json
import ./damage { Damage, DamageReport }
import ./lineup { Lineup }
import ./nights { Night }
import ./old_week { OldWeek }
import ./progress { Progress, first_visit }
import ./seals { SavedSeal, higher, is_at_least }

pub const week_key = "night-market.week"

// A prize is won if its key is there, whatever the text. `told` has damaged text that needs no more
// notice, from a night's game, or with no night from the old week. `unread` has the latest of
// those.
pub type Key = game(Night) | lanterns(Night, Int) | seal(Night, Int) | told(Night?) | unread

pub fn Key.name(self) -> Text {
  match self {
    :game(night) => "{week_key}.{night.name}"
    :lanterns(night, count) => "{week_key}.{night.name}.lanterns.{count}"
    :seal(night, spares) => "{week_key}.{night.name}.seal.{spares}"
    :told(some(night)) => "{week_key}.{night.name}.told"
    :told(none) => "{week_key}.told"
    :unread => "{week_key}.unread"
  }
}

pub fn Key.every_one() -> List<Key> {
  var keys: List<Key> = [:told(none), :unread]
  for night in Night.all {
    keys.extend([Key.game(night), Key.told(night)])
    for count in 1..=3 { keys.push(:lanterns(night, count)) }
    for spares in 0..=night.spares { keys.push(:seal(night, spares)) }
  }

  keys
}

spec fn Key.belongs_to(self, night: Night) -> Bool {
  match self {
    :game(owner) | :lanterns(owner, _) | :seal(owner, _) => owner == night
    :told(_) | :unread => false
  }
}

// The new text for some keys. One that has none is removed.
pub type Writes = Map<Key, Text?>

// `old_week` is what earlier versions saved, all under `week_key`. It's only ever read.
pub data Saves { old_week: OldWeek, texts: Map<Key, Text> }

pub fn Saves.after(self, writes: Writes) -> Saves {
  claim identical(result.old_week, @old_week)
  claim every key: Key {
    result.texts.get(key) == (writes.get(key) else @texts.get(key))
  }

  var texts = copy @texts
  for key, written in writes {
    if written is some(text) { texts[key] = text } else { _ = texts.swap_remove(key) }
  }

  Saves { ..self, texts }
}

// A night's game is the old week's until it has one of its own, but prizes count wherever they are.
pub fn Saves.progress(self, night: Night) -> Progress {
  claim result.night == night

  // Nothing that an earlier version saved is lost, and no prize is added to it.
  claim if every key: Key { not @texts.has(key) or not key.belongs_to(night) } {
    are_alike(result, @old_week.progress(night))
  }

  earlier = @old_week.progress(night)
  game = if @texts.has(:game(night)) {
    @own_game(night) else first_visit(night)
  } else {
    copy earlier
  }

  Progress {
    ..game,
    seal: SavedSeal { spares: higher(higher(game.best_seal(), earlier.best_seal()), @seal(night)) },
    best: max(max(game.best_score(), earlier.best_score()), @lanterns(night)),
  }
}

fn Saves.own_game(self, night: Night) -> Progress? {
  saved = try json.try_decode<Progress>(try @texts.get(:game(night)))
  if saved.night == night { saved } else { none }
}

fn Saves.lanterns(self, night: Night) -> Int {
  claim result == 0 or (1 <= result <= 3 and @texts.has(:lanterns(night, result)))
  claim every count in 1..=3 { count <= result or not @texts.has(:lanterns(night, count)) }

  for count in reverse 1..=3 {
    if @texts.has(:lanterns(night, count)) { return count }
  }

  0
}

fn Saves.seal(self, night: Night) -> Size? {
  claim if result is some(spares) { spares <= night.spares and @texts.has(:seal(night, spares)) }
  claim every spares in 0..=night.spares {
    spares <= (result else -1) or not @texts.has(:seal(night, spares))
  }

  for spares in reverse 0..=night.spares {
    if @texts.has(:seal(night, spares)) { return spares }
  }

  none
}

// The damage to a night's own game, or with no night to the old week, until a move has been made.
fn Saves.damage(self, source: Night?) -> Damage? {
  found = match source {
    some(night) if @own_game(night) is not none => return none
    some(night) => Damage { text: try @texts.get(:game(night)), lost: [night] }
    none => {
      Damage { text, lost } = try copy @old_week.damage
      Damage { text, lost: lost.filter(night => not @texts.has(:game(night))) }
    }
  }

  if @texts.get(:told(source)) == found.text { none } else { found }
}

const sources: List<Night?> = [none] + Night.all.map(night => some(night))

pub fn Saves.damage_report(self) -> DamageReport? {
  claim (result is none) == every source in sources { @damage(source) is none }

  found = sources.filter_map(source => @damage(source))
  if found.is_empty() { return none }
  lost = Night.all.filter(night => found.any(damage => damage.lost.has(night)))
  DamageReport {
    damage: Damage { text: found.map(damage => damage.text).join("\n"), lost },
    is_total: @old_week.nights.is_empty()
      and Night.all.all(night => @progress(night) == first_visit(night)),
  }
}

// All six nights, in order. They're read once, and looked up many times.
pub type Week { nights: List<Progress> }

pub fn Saves.week(self) -> Week {
  claim every night: Night { result.progress(night) == @progress(night) }

  Week { nights: Night.all.map(night => @progress(night)) }
}

pub fn Week.progress(self, night: Night) -> Progress { @nights[Int(night)] }

// Whether there has been no play, as when other links have loaded. Only a market
// that has been played in has a drawing saved.
pub fn Week.is_only_dealt_since(self, earlier: Week) -> Bool {
  Night.all.all(it => @progress(it).drawing is none or @progress(it) == earlier.progress(it))
}

// The nights that may have been won before there were seals. Their switches don't matter.
pub fn Week.won_without_seal(self) -> List<Progress> {
  Night.all
    .map(night => Progress { ..@progress(night), switches: Lineup {} })
    .filter(it => it.opened_with is not none and it.best_score() == 3 and it.best_seal() is none)
}

// What to write to save a night. `known` is the night as the caller last saw it. If another tab has
// changed that night since, its work stays, and this returns none.
pub fn Saves.keep(self, latest: Progress, known: Progress) -> Writes? {
  claim (result is none) == (@progress(latest.night) != known)
  claim if result is some(writes) { save_just(writes, latest) }
  claim if result is some(writes) {
    every source in sources { source == latest.night or @tells_of(source, writes) }
  }

  night = latest.night
  if @progress(night) != known { return none }

  var writes = Writes()
  writes[:game(night)] = json.encode(latest)
  if latest.best_score() > 0 { writes[:lanterns(night, latest.best_score())] = "won" }
  if latest.best_seal() is some(spares) { writes[:seal(night, spares)] = "won" }

  // Another night's damage is left where it is, since a tab may be saving over it right now.
  for at, source in sources {
    invariant save_just(writes, latest)
    invariant every done in sources[..at] { @tells_of(done, writes) }
    invariant every later in sources[at..] { not writes.has(:told(later)) }

    damage = @damage(source) else continue
    writes[:told(source)] = damage.text
    writes[:unread] = damage.text
  }

  writes[:told(night)] = none
  writes
}

// They have this night's game and its prizes, touch no other night, and take no prize away.
spec fn save_just(writes: Writes, latest: Progress) -> Bool {
  night = latest.night
  writes.get(:game(night)) == some(some(json.encode(latest)))
    and (latest.best_score() == 0 or writes.has(:lanterns(night, latest.best_score())))
    and (latest.best_seal() is not some(spares) or writes.has(:seal(night, spares)))
    and every key: Key {
      match key {
        :game(owner) => owner == night or not writes.has(key)
        :lanterns(owner, count) => not writes.has(key)
          or (owner == night and count == latest.best_score() and writes.get(key) != some(none))
        :seal(owner, spares) => not writes.has(key)
          or (owner == night and latest.best_seal() == spares and writes.get(key) != some(none))
        :told(_) | :unread => true
      }
    }
}

spec fn Saves.tells_of(self, source: Night?, writes: Writes) -> Bool {
  writes.get(:told(source)) == @damage(source).map(damage => some(damage.text))
}

spec fn reads_back(saved: Progress) -> Bool {
  json.try_decode<Progress>(json.encode(saved)) == saved
}

// The same game and the same prizes. A saved score or seal that nobody could win may differ.
spec fn are_alike(one: Progress, other: Progress) -> Bool {
  one == Progress { ..other, seal: one.seal, best: one.best }
    and one.best_score() == other.best_score()
    and one.best_seal() == other.best_seal()
}

spec fn has_prizes_of(later: Progress, earlier: Progress) -> Bool {
  later.best_score() >= earlier.best_score() and is_at_least(later.best_seal(), earlier.best_seal())
}

// A tab works out its writes from what it has seen, and they land on whatever is there by `now`.
pub proof fn spares_other_nights(now: Saves, writes: Writes, latest: Progress, other: Night) {
  require save_just(writes, latest) and now.after(writes) returns _
  require other != latest.night
  claim now.after(writes).progress(other) == now.progress(other)

  later = now.after(writes)
  prove later.texts.get(:game(other)) == now.texts.get(:game(other))
  prove every count: Int {
    later.texts.has(:lanterns(other, count)) == now.texts.has(:lanterns(other, count))
  }

  prove every spares: Int {
    later.texts.has(:seal(other, spares)) == now.texts.has(:seal(other, spares))
  }

  prove later.lanterns(other) == now.lanterns(other)
  prove later.seal(other) == now.seal(other)
}

// Whether no later game can lower these prizes, since each has its key.
spec fn Saves.secures(self, won: Progress) -> Bool {
  @lanterns(won.night) >= won.best_score() and is_at_least(@seal(won.night), won.best_seal())
}

// A save secures its own prizes and leaves all others secure, and those are the least that's shown.
pub proof fn lowers_no_prize(now: Saves, writes: Writes, latest: Progress, won: Progress) {
  require save_just(writes, latest) and now.after(writes) returns _
  claim now.after(writes).secures(latest)
  claim if now.secures(won) { now.after(writes).secures(won) }
  claim if now.secures(won) { has_prizes_of(now.progress(won.night), won) }

  later = now.after(writes)
  prove latest.best_score() == 0 or later.texts.has(:lanterns(latest.night, latest.best_score()))
  prove if latest.best_seal() is some(spares) { later.texts.has(:seal(latest.night, spares)) }
  prove later.lanterns(latest.night) >= latest.best_score()
  prove is_at_least(later.seal(latest.night), latest.best_seal())
  prove every count: Int {
    if now.texts.has(:lanterns(won.night, count)) { later.texts.has(:lanterns(won.night, count)) }
  }

  prove every spares: Int {
    if now.texts.has(:seal(won.night, spares)) { later.texts.has(:seal(won.night, spares)) }
  }
}

// A night that's saved with all the prizes that it had reads back as it was saved.
pub proof fn keeps_the_night(seen: Saves, writes: Writes, latest: Progress) {
  require save_just(writes, latest) and reads_back(latest)
  require has_prizes_of(latest, seen.progress(latest.night))
  claim are_alike(seen.after(writes).progress(latest.night), latest)

  (night, later) = (latest.night, seen.after(writes))
  prove later.texts.get(:game(night)) == json.encode(latest)
  prove later.own_game(night) == latest
  prove seen.lanterns(night) <= latest.best_score()
    and is_at_least(latest.best_seal(), seen.seal(night))
  prove later.lanterns(night) <= latest.best_score()
  prove is_at_least(latest.best_seal(), later.seal(night))
}

// Once a night is saved, there's no more notice of the damage that its tab had seen.
pub proof fn ends_the_notice(seen: Saves, latest: Progress, known: Progress, source: Night?) {
  require reads_back(latest)
  claim if seen.keep(latest, known) is some(writes) { seen.after(writes).damage(source) is none }

  prove sources.has(source)
}
