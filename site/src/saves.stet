// How the week is laid out in the browser's storage.
//
// A browser has no lock on its storage, and a tab that's loading or busy hears of other tabs'
// writes late. So a move only writes what's safe to write over anything. Each night's game has a
// key of its own, and so does each prize, which is never taken back.
import json
import ./nights { Night }
import ./progress { Damage, Progress, Week, first_visit }
import ./seals { SavedSeal, higher }

pub const week_key = "night-market.week"

// A prize is won if its key is there, whatever the text. `told` has damaged text that needs no more
// notice, from a night's game, or with no night from the old week. `unread` has the latest of
// those.
pub type Key = game(Night) | lanterns(Night, Int) | seal(Night, Int) | told(Night?) | unread

pub fn Key.name(self) -> Text {
  match self {
    :game(night) => "{week_key}.{night.name}"
    :lanterns(night, count) => "{week_key}.{night.name}.lanterns.{count}"
    :seal(night, spares) => "{week_key}.{night.name}.seal.{spares}"
    :told(some(night)) => "{week_key}.{night.name}.told"
    :told(none) => "{week_key}.told"
    :unread => "{week_key}.unread"
  }
}

pub fn Key.every_one() -> List<Key> {
  var keys: List<Key> = [:told(none), :unread]
  for night in Night.all {
    keys.extend([Key.game(night), Key.told(night)])
    for count in 1..=3 { keys.push(:lanterns(night, count)) }
    for spares in 0..=night.spares { keys.push(:seal(night, spares)) }
  }

  keys
}

// The new text for some keys. One that has none is removed.
pub type Writes = Map<Key, Text?>

// `old_week` is what earlier versions saved, all under `week_key`. It's only ever read.
pub data Saves { old_week: Week, texts: Map<Key, Text> }

pub fn Saves.after(self, writes: Writes) -> Saves {
  var texts = copy @texts
  for key, written in writes {
    if written is some(text) { texts[key] = text } else { _ = texts.swap_remove(key) }
  }

  Saves { ..self, texts }
}

// A night's game is the old week's until it has one of its own, but prizes count wherever they are.
pub fn Saves.progress(self, night: Night) -> Progress {
  earlier = @old_week.progress(night)
  game = if @texts.has(:game(night)) {
    @own_game(night) else first_visit(night)
  } else {
    copy earlier
  }

  Progress {
    ..game,
    seal: SavedSeal { spares: higher(higher(game.best_seal(), earlier.best_seal()), @seal(night)) },
    best: max(max(game.best_score(), earlier.best_score()), @lanterns(night)),
  }
}

fn Saves.own_game(self, night: Night) -> Progress? {
  saved = try json.try_decode<Progress>(try @texts.get(:game(night)))
  if saved.night == night { saved } else { none }
}

fn Saves.lanterns(self, night: Night) -> Int {
  for count in reverse 1..=3 {
    if @texts.has(:lanterns(night, count)) { return count }
  }

  0
}

fn Saves.seal(self, night: Night) -> Size? {
  for spares in reverse 0..=night.spares {
    if @texts.has(:seal(night, spares)) { return spares }
  }

  none
}

// The damage to a night's own game, or with no night to the old week, until a move has been made.
fn Saves.damage(self, source: Night?) -> Damage? {
  found = match source {
    some(night) if @own_game(night) is not none => return none
    some(night) => Damage { text: try @texts.get(:game(night)), lost: [night] }
    none => {
      Damage { text, lost } = try copy @old_week.damage
      Damage { text, lost: lost.filter(night => not @texts.has(:game(night))) }
    }
  }

  if @texts.get(:told(source)) == found.text { none } else { found }
}

const sources: List<Night?> = [none] + Night.all.map(night => some(night))

// The nights that have anything to carry on with, and all the damage.
pub fn Saves.week(self) -> Week {
  nights = Night.all
    .map(night => @progress(night))
    .filter(it => it != first_visit(it.night) or @old_week.nights.any(was => was.night == it.night))

  found = sources.filter_map(source => @damage(source))
  if found.is_empty() { return Week { nights } }
  lost = Night.all.filter(night => found.any(damage => damage.lost.has(night)))
  Week { nights, damage: Damage { text: found.map(damage => damage.text).join("\n"), lost } }
}

// What to write to save a night. `known` is the night as the caller last saw it. If another tab has
// changed that night since, its work stays, and this returns none.
pub fn Saves.keep(self, latest: Progress, known: Progress) -> Writes? {
  night = latest.night
  if @progress(night) != known { return none }

  var writes = Writes()
  writes[:game(night)] = json.encode(latest)
  if latest.best_score() > 0 { writes[:lanterns(night, latest.best_score())] = "won" }
  if latest.best_seal() is some(spares) { writes[:seal(night, spares)] = "won" }

  // Another night's damage is left where it is, since a tab may be saving over it right now.
  for source in sources {
    damage = @damage(source) else continue
    writes[:told(source)] = damage.text
    writes[:unread] = damage.text
  }

  writes[:told(night)] = none
  writes
}
