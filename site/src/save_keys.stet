// The keys that the nights are saved under, in the browser's storage.
//
// A browser has no lock on its storage, and a tab that's loading or busy hears of other tabs'
// writes late. So a move only writes what's safe to write over anything. Each night's game has a
// key of its own, and so does each prize, which is never taken back.
import ./nights { Night }

pub const key_prefix = "night-market.week"

pub type Key =
  | game(Night)
  // A prize is won if its key is there, whatever the text.
  | lanterns(Night, Int)
  | seal(Night, Int)
  // Damaged text that needs no more notice.
  | told(Source)
  // The latest damaged text that was set aside.
  | unread

// A saved text that can be damaged.
pub type Source = game(Night) | old_week

pub const sources: List<Source> = [Source.old_week] + Night.all.map(night => Source.game(night))

pub fn Key.name(self) -> Text {
  match self {
    :game(night) => "{key_prefix}.{night.name}"
    :lanterns(night, count) => "{key_prefix}.{night.name}.lanterns.{count}"
    :seal(night, spares) => "{key_prefix}.{night.name}.seal.{spares}"
    :told(:game(night)) => "{key_prefix}.{night.name}.told"
    :told(:old_week) => "{key_prefix}.told"
    :unread => "{key_prefix}.unread"
  }
}

pub fn Key.every_one() -> List<Key> {
  var keys: List<Key> = [:told(:old_week), :unread]
  for night in Night.all {
    keys.extend([Key.game(night), Key.told(:game(night))])
    for count in 1..=3 { keys.push(:lanterns(night, count)) }
    for spares in 0..=night.spares { keys.push(:seal(night, spares)) }
  }

  keys
}

pub spec fn Key.belongs_to(self, night: Night) -> Bool {
  match self {
    :game(owner) | :lanterns(owner, _) | :seal(owner, _) => owner == night
    :told(_) | :unread => false
  }
}

// The new text for some keys. One that has none is removed.
pub type Writes = Map<Key, Text?>
