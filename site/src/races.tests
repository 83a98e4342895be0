// Two tabs that act at the same moment.
//
// A browser gives each tab a copy of the storage, and passes their writes on later. So each of
// these tabs has a browser to itself, until `exchange` hands it the other's writes.
import test_tabs { BrowserTab, css, open_blank_tab }
import ./lineup { Lineup }
import ./nights { Night }
import ./player { Deed, choose_night, listed, open_muted, perform }
import ./progress { Progress }
import ./samples { played, proved_monday }
import ./stored { as_old_week, key_of, set_storage, storage_of, store_nights, store_old_week }

with test_tabs

fn open_copy(storage: Map<Text, Text>, browser: Str) -> BrowserTab {
  tab = open_blank_tab(browser: browser)
  set_storage(tab, storage)
  tab.visit("/")
  tab
}

// Where both have written a key, the later tab's text stays.
fn exchange(start: Map<Text, Text>, tabs: [BrowserTab]) -> Map<Text, Text> {
  var merged = copy start
  for tab in tabs {
    now = storage_of(tab)
    merged.retain((key, _) => now.has(key) or not start.has(key))
    for key, text in now {
      if start.get(key) != text { merged[key] = text }
    }
  }

  for tab in tabs { set_storage(tab, merged) }
  merged
}

// Every night is under way, and Monday is ready to win a seal of 5.
fn busy_nights() -> List<Progress> {
  [proved_monday()] + Night.all[1..].map(it => Progress { ..played(it), switches: Lineup.first(2) })
}

// The damage is to Saturday.
fn busy_storage(is_damaged: Bool) -> Map<Text, Text> {
  tab = open_muted()
  store_nights(tab, busy_nights())
  if is_damaged {
    tab.store(:local, key_of(:saturday), `{"night":"saturday","mo`)
  }

  storage_of(tab)
}

// Each deed, and then a link.
const acts = Deed.all.size + 1

fn act(tab: BrowserTab, night: Night, turn: Int) {
  if Deed.all.get(turn) is some(deed) { return perform(tab, deed) }
  tab.visit("/?night={night.name}&market=12")
  tab.click("Leave it")
}

fn game_shown(tab: BrowserTab) -> List<Text> {
  tab.texts(css(".tonight, .spares-left, .score, .stall, .box, .notebook"))
}

test "whatever two tabs do to different nights at once, neither undoes the other or a third" {
  set_time_limit(240s)
  race_in_two_nights(busy_storage(is_damaged: each(false, true)))
}

fn race_in_two_nights(start: Map<Text, Text>) {
  turn = each(0..acts)
  nights = [Night.monday, Night.tuesday]
  tabs = nights.map(night => open_copy(start, night.name))
  choose_night(tabs[1], :tuesday)
  untouched = listed(tabs[0], :friday)

  // Each act has a turn at being written first, and a turn at coming second.
  act(tabs[0], :monday, turn)
  act(tabs[1], :tuesday, (turn + 2) % acts)
  games = tabs.map(game_shown)
  prizes = [listed(tabs[0], :monday), listed(tabs[1], :tuesday)]

  later = open_copy(exchange(start, tabs), "later")
  for at, night in nights {
    choose_night(later, night)
    expect game_shown(tabs[at]) == games[at] and game_shown(later) == games[at]
    expect listed(tabs[1 - at], night) == prizes[at]
  }

  expect listed(later, :friday) == untouched
}

test "whatever a tab does to a night as another wins it, both show one game and the win is kept" {
  set_time_limit(240s)
  race_with_a_win(busy_storage(is_damaged: false))
}

fn race_with_a_win(start: Map<Text, Text>) {
  (winner, other) = (open_copy(start, "winner"), open_copy(start, "other"))
  perform(winner, :open)

  // This spoils the other tab's lineup, so that an opening there wins less.
  other.click("Ices")
  act(other, :monday, each(0..acts))
  order = each([winner, other], [other, winner])
  game = game_shown(order[1])

  later = open_copy(exchange(start, order), "later")
  for tab in [winner, other, later] {
    expect game_shown(tab) == game and listed(tab, :monday) == "3 of 3 lanterns, seal of 5"
  }
}

test "two links that load together over a damaged save don't take away each other's notice" {
  race_two_links(busy_storage(is_damaged: true))
}

fn race_two_links(start: Map<Text, Text>) {
  tabs = [open_copy(start, "first"), open_copy(start, "second")]
  act(tabs[0], :monday, Deed.all.size)
  act(tabs[1], :tuesday, Deed.all.size)
  _ = exchange(start, tabs)
  for tab in tabs {
    expect tab.is_visible("Part of the save couldn't be read. Saturday starts afresh.")
  }
}

// The same races, as the first moves after an earlier version's save. The damage is to Saturday.
fn busy_old_storage(is_damaged: Bool) -> Map<Text, Text> {
  (tab, week) = (open_muted(), as_old_week(busy_nights()))
  store_old_week(tab, if is_damaged { week[..week.size - 9] } else { week })
  storage_of(tab)
}

test "from an old week too, tabs in different nights undo nothing" {
  set_time_limit(240s)
  race_in_two_nights(busy_old_storage(is_damaged: each(false, true)))
}

test "from an old week too, a win outlasts whatever another tab does to its night" {
  set_time_limit(240s)
  race_with_a_win(busy_old_storage(is_damaged: false))
}

test "from a damaged old week too, two links don't take away each other's notice" {
  race_two_links(busy_old_storage(is_damaged: true))
}
