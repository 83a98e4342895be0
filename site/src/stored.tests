// Setting up the browser's storage for a page test, and reading it back. A test starts from today's
// keys, unless it calls `store_old_week`. The keys are spelled out, so that a change to one is
// seen.
import json
import test_tabs { BrowserTab }
import ./game { Game }
import ./lineup { Lineup }
import ./nights { Night }
import ./old_week { OldWeek, read_old_week }
import ./progress { Progress }
import ./save_keys { Key }
import ./snapshot { Snapshot, Week }

pub const unread_key = "night-market.week.unread"

pub fn key_of(night: Night) -> Text { "night-market.week.{night.name}" }

pub fn store_nights(tab: BrowserTab, nights: [Progress], is_heard: Bool = true) {
  for saved in nights {
    tab.store(:local, key_of(saved.night), json.encode(saved), is_heard: is_heard)
  }
}

// A new tab opens in this night, and so does one that hasn't yet played or chosen any.
pub fn store_last_night(tab: BrowserTab, night: Night) {
  tab.store(:local, "night-market.night", json.encode(night))
}

// Reloads the page into this night.
pub fn load(tab: BrowserTab, saved: Progress) {
  store_nights(tab, [saved])
  tab.store(:session, "night-market.tab", json.encode(saved.night))
  tab.reload()
}

// Puts the page in a game of a night's first market.
pub fn load_game(tab: BrowserTab, night: Night, game: Game) {
  load(tab, Progress { night }.updated(game, Lineup {}))
}

// All that the browser keeps for the page.
pub fn storage_of(tab: BrowserTab) -> Map<Text, Text> {
  Map.of(tab.stored_keys(:local), key => (key, tab.stored(:local, key) else panic("it's listed")))
}

// Leaves the browser with just this in its storage.
pub fn set_storage(tab: BrowserTab, wanted: Map<Text, Text>, is_heard: Bool = true) {
  found = storage_of(tab)
  for key in found.keys() + wanted.keys() {
    if found.get(key) != wanted.get(key) {
      tab.store(:local, key, wanted.get(key), is_heard: is_heard)
    }
  }
}

// What a new tab would find.
pub fn snapshot_of(tab: BrowserTab) -> Snapshot {
  stored = storage_of(tab)
  keys = Key.every_one().filter(key => stored.has(key.name()))
  old_week = stored.get(old_week_key).map(text => read_old_week(text)) else OldWeek {}
  Snapshot { old_week, texts: Map.of(keys, key => (key, stored[key.name()])) }
}

pub fn saved_week(tab: BrowserTab) -> Week { snapshot_of(tab).week() }

// The rest is for tests of what earlier versions saved.
pub const old_week_key = "night-market.week"

pub fn store_old_week(tab: BrowserTab, text: Str, is_heard: Bool = true) {
  tab.store(:local, old_week_key, text, is_heard: is_heard)
}

// Each entry is a night's text.
pub fn old_week_of(entries: [Str]) -> Text { `{"nights":[` + entries.join(",") + `]}` }

pub fn as_old_week(nights: [Progress]) -> Text { json.encode(OldWeek { nights }) }
