// What the page does with an earlier version's save that's damaged.
import json
import test_tabs { BrowserTab, css, open_tab, wait }
import ./harms { Harm, friday_notice, has_notice }
import ./nights { Night }
import ./player { ask_to_deal, choose_night, listed, open_muted, try_out }
import ./samples { played }
import ./stored {
  as_old_week, key_of, old_week_key, old_week_of, saved_week, set_storage, storage_of, store_nights,
  store_old_week, unread_key,
}

with test_tabs

const won_monday = `{"night":"monday","moves":[{"lineup":{"bits":15},"is_tip":false}],"best":3}`
const bad_friday = `{"night":"friday","moves":"x","best":2}`
const part_notice = "Part of the save couldn't be read. Any night in that part starts afresh."
const week_notice = "The save couldn't be read, so the week starts afresh."

// The text is either there as the page loads, or arrives while it's open.
fn open_old_week(text: Str) -> BrowserTab {
  tab = open_muted()
  store_old_week(tab, text)
  if each(true, false) { tab.reload() }
  tab
}

test "Monday carries on beside a Friday that can't be read, and a notice names Friday" {
  tab = open_old_week(old_week_of([won_monday, bad_friday]))
  expect tab.texts(css(".amps")) == ["15"] and tab.texts(css(".spares-left")) == ["6 spare fuses"]
  expect listed(tab, :friday) == "0 of 3 lanterns"
  choose_night(tab, :friday)
  expect tab.texts(css(".spares-left")) == ["12 spare fuses"]
  expect listed(tab, :monday) == "3 of 3 lanterns"
  choose_night(tab, :monday)
  expect tab.is_visible(friday_notice) and has_notice(tab)

  tab.click("Ices")
  expect not has_notice(tab)
  tab.reload()
  expect tab.texts(css(".amps")) == ["15"] and not has_notice(tab)
  expect listed(tab, :monday) == "3 of 3 lanterns"
}

test "damage that has no name is told of, and costs Tuesday no lantern" {
  tab = open_old_week(`{"nights":[7,{"night":"tuesday","best":2}]}`)
  expect tab.is_visible(part_notice)
  expect listed(tab, :tuesday) == "2 of 3 lanterns"
}

test "if nothing can be read, a notice says that the week starts afresh" {
  tab = open_old_week("[")
  expect tab.is_visible(week_notice) and tab.texts(css(".spares-left")) == ["7 spare fuses"]
  tab.click("Power on")
  expect tab.texts(css(".amps")) == ["8"] and not has_notice(tab)
}

test "there's no notice for an old week that's sound" {
  expect not has_notice(open_old_week(each(old_week_of([]), old_week_of([won_monday]))))
}

test "whichever night is damaged, and however, the others stay just as they were" {
  set_time_limit(120s)
  tab = open_muted()
  victim = Night.all[each(0..Night.all.size)]
  named = "Part of the save couldn't be read. {victim.label} starts afresh."
  (week, entry) = (as_old_week(Night.all.map(played)), json.encode(played(victim)))
  start = storage_of(tab)
  for harm in Harm.all {
    damaged = week.replace(entry, entry.replace(harm.sound, harm.spoiled))
    set_storage(tab, start)
    store_old_week(tab, damaged)
    expect tab.is_visible(if harm.leaves_name { named } else { part_notice })

    for _ in 0..2 { tab.click("Ices") }
    saved = saved_week(tab)
    for night in Night.all {
      expect (saved.progress(night) == played(night)) == (night != victim)
    }
  }
}

test "damage to the old week doesn't name a night that has been saved since" {
  tab = open_muted()
  store_nights(tab, [played(:friday)])
  store_old_week(tab, old_week_of([bad_friday]))
  expect tab.is_visible(part_notice) and saved_week(tab).progress(:friday) == played(:friday)
}

test "the notice names just the nights that start afresh, each once and in the week's order" {
  bad_tuesday = `{ "best": "x", "night": "tuesday" }`
  (entries, expected) = each(
    (
      "{bad_friday},{won_monday},7,{bad_tuesday},{bad_friday}",
      "Part of the save couldn't be read. Tuesday and Friday start afresh.",
    ),
    (bad_friday.replace("friday", "monday") + ",{won_monday}", "{part_notice}"),
    ("{bad_friday}", "The save of Friday couldn't be read, so the week starts afresh."),
    ("7", "{week_notice}"),
  )

  expect open_old_week(old_week_of([entries])).is_visible(expected)
}

test "the notice stays until it's dismissed, and comes back for new damage" {
  damaged = old_week_of([won_monday, bad_friday])
  tab = open_old_week(damaged)
  wait(10m)
  expect tab.is_visible(friday_notice)
  before = storage_of(tab)
  tab.click(each("Got it", "Dismiss"))
  expect not has_notice(tab) and storage_of(tab) == before
  store_old_week(tab, damaged.replace("x", "y"))
  expect tab.is_visible(friday_notice)
}

test "damaged text is set aside when a move replaces it" {
  damaged =
    each("[", old_week_of([won_monday, bad_friday]), old_week_of([won_monday, `{"night":"fri`]))
  tab = open_old_week(damaged)
  for _ in 0..2 { tab.click("Ices") }
  for suffix in ["", ".told", ".unread"] {
    expect tab.stored(:local, old_week_key + suffix) == damaged
  }
}

test "a link that saves over damage leaves the notice up, until a move in either tab" {
  damaged = old_week_of([won_monday, bad_friday])
  (tab, other) = (open_muted(), open_muted())
  store_old_week(tab, damaged)
  tab.visit("/?night={each("wednesday", "friday")}&market=12")
  wait(10m)
  expect tab.is_visible(friday_notice) and tab.stored(:local, unread_key) == damaged
  expect tab.is_visible("Market 12") and other.count(css(".amps")) == 1
  (if each(true, false) { tab } else { other }).click(css(".stall:last-child"))
  expect not has_notice(tab)
}

test "after a link, the notice still says that the whole week starts afresh" {
  tab = open_muted()
  store_old_week(tab, "[")
  tab.visit("/?night=monday&market=7")
  expect tab.is_visible(week_notice) and tab.is_visible("Market 7")
  ask_to_deal(tab)
  expect not has_notice(tab)
}

test "a damaged game of today doesn't go back to the old week's, whose prizes still count" {
  tab = open_old_week(old_week_of([won_monday, `{"night":"friday","best":2}`]))
  tab.store(:local, key_of(:monday), "[")
  expect tab.is_visible("Part of the save couldn't be read. Monday starts afresh.")
  expect tab.count(css(".amps")) == 0
  tab.click("Ices")
  expect not has_notice(tab)
  expect listed(tab, :monday) == "3 of 3 lanterns" and listed(tab, :friday) == "2 of 3 lanterns"
}

test "the page plays on from a damaged old week, even if nothing can be saved" {
  tab = open_tab("/")
  store_old_week(tab, each("[", `{"nights":[{"night":"monday","switches":{"bits":255}}]}`))
  tab.reload()
  tab.set_storage_full(each(false, true))
  try_out(tab, ["Ices"])
  expect tab.texts(css(".headline")) == ["Everything held at 6 A."]
}
