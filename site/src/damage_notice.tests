// What the page does with a save that's damaged.
import json
import test_tabs { BrowserTab, css, wait }
import ./damage { report_damage }
import ./nights { Night }
import ./old_week { OldWeek }
import ./player { ask_to_deal, choose_night, open_muted }
import ./progress { Progress }
import ./samples { played }
import ./stored { key_of, saved_week, set_storage, snapshot_of, storage_of }

with test_tabs

const week_key = "night-market.week"
const won_monday = `{"night":"monday","moves":[{"lineup":{"bits":15},"is_tip":false}],"best":3}`
const bad_friday = `{"night":"friday","moves":"x","best":2}`
const friday_notice = "Part of the save couldn't be read. Friday starts afresh."
const part_notice = "Part of the save couldn't be read. Any night in that part starts afresh."
const week_notice = "The save couldn't be read, so the week starts afresh."

fn week_of(entries: [Str]) -> Text { `{"nights":[` + entries.join(",") + `]}` }

// The text is either there as the page loads, or arrives while it's open.
fn open_saved(text: Str) -> BrowserTab {
  tab = open_muted()
  tab.store(:local, week_key, text)
  if each(true, false) { tab.reload() }
  tab
}

fn has_notice(tab: BrowserTab) -> Bool { tab.screen().contains("couldn't be read") }

test "Monday carries on beside a Friday that can't be read, and a notice names Friday" {
  tab = open_saved(week_of([won_monday, bad_friday]))
  expect tab.texts(css(".amps")) == ["15"] and tab.texts(css(".spares-left")) == ["6 spare fuses"]
  tab.click("Monday: choose a night")
  tab.click("Friday, 0 of 3 lanterns")
  expect tab.texts(css(".spares-left")) == ["12 spare fuses"]
  tab.click("Friday: choose a night")
  tab.click("Monday, 3 of 3 lanterns")
  expect tab.is_visible(friday_notice) and has_notice(tab)

  tab.click("Ices")
  expect not has_notice(tab)
  tab.reload()
  expect tab.texts(css(".amps")) == ["15"] and not has_notice(tab)
  tab.click("Monday: choose a night")
  expect tab.is_visible("Monday, 3 of 3 lanterns")
}

test "damage that has no name is told of, and costs Tuesday no lantern" {
  tab = open_saved(`{"nights":[7,{"night":"tuesday","best":2}]}`)
  expect tab.is_visible(part_notice)
  tab.click("Monday: choose a night")
  expect tab.is_visible("Tuesday, 2 of 3 lanterns")
}

test "if nothing can be read, a notice says that the week starts afresh" {
  tab = open_saved("[")
  expect tab.is_visible(week_notice) and tab.texts(css(".spares-left")) == ["7 spare fuses"]
  tab.click("Power on")
  expect tab.texts(css(".amps")) == ["8"] and not has_notice(tab)
}

test "there's no notice on a first visit, or for a sound save" {
  expect not has_notice(open_muted(browser: "new"))
  expect not has_notice(open_saved(each(week_of([]), week_of([won_monday]))))
}

// Each way to spoil a night's text, and whether that leaves its name to be read.
table Harm     | sound: Str             | spoiled: Str            | leaves_name: Bool {
  wrong_type   | `"is_tip":false`       | `"is_tip":"x"`          | true
  out_of_range | `"main_rating":20`     | `"main_rating":0`       | true
  cord_loop    | `"source":"generator"` | `"source":"a"`          | true
  lost_field   | `,"is_tip":false`      | ""                      | true
  field_twice  | `"number":1`           | `"number":1,"number":1` | true
  lost_bracket | `"moves":[`            | `"moves":`              | true
  lost_quote   | `"number"`             | `"number`               | true
  stray_brace  | `,"number"`            | `},"number"`            | true
  unknown_name | `day"`                 | `"`                     | false
  lost_start   | `{"night":`            | ""                      | false
}

test "whichever night is damaged, and however, the others stay just as they were" {
  set_time_limit(120s)
  tab = open_muted()
  victim = Night.all[each(0..Night.all.size)]
  named = "Part of the save couldn't be read. {victim.label} starts afresh."
  (week, entry) =
    (json.encode(OldWeek { nights: Night.all.map(played) }), json.encode(played(victim)))
  start = storage_of(tab)
  for harm in Harm.all {
    damaged = week.replace(entry, entry.replace(harm.sound, harm.spoiled))
    set_storage(tab, start)
    tab.store(:local, week_key, damaged)
    expect tab.is_visible(if harm.leaves_name { named } else { part_notice })

    for _ in 0..2 { tab.click("Ices") }
    saved = saved_week(tab)
    for night in Night.all {
      expect (saved.progress(night) == played(night)) == (night != victim)
    }
  }
}

test "damage to a night's own key costs no other night, and is told of until any move" {
  set_time_limit(120s)
  tab = open_muted()
  for night in Night.all { tab.store(:local, key_of(night), json.encode(played(night))) }
  (start, entry) = (storage_of(tab), json.encode(played(:friday)))
  others = [entry[..entry.size - 1], "", "[", json.encode(played(:monday))]
  for damaged in Harm.all.map(harm => entry.replace(harm.sound, harm.spoiled)) + others {
    set_storage(tab, start)
    tab.store(:local, key_of(:friday), damaged)
    expect tab.is_visible(friday_notice)

    for _ in 0..2 { tab.click("Ices") }
    expect not has_notice(tab) and tab.stored(:local, "{week_key}.unread") == damaged
    saved = saved_week(tab)
    expect report_damage(snapshot_of(tab)) is none
    expect saved.progress(:friday) == Progress { night: :friday }
    for night in Night.all {
      expect night == :friday or saved.progress(night) == played(night)
    }
  }
}

test "a night that's played again after damage is told of again, even for the same damage" {
  tab = open_saved(week_of([won_monday]))
  choose_night(tab, :friday)
  for _ in 0..2 {
    tab.store(:local, key_of(:friday), "[")
    expect tab.is_visible(friday_notice)
    choose_night(tab, :monday)
    tab.click("Ices")
    choose_night(tab, :friday)
    tab.click("Ices")
    expect not has_notice(tab)
  }
}

test "damage to the old week doesn't name a night that has been saved since" {
  tab = open_muted()
  tab.store(:local, key_of(:friday), json.encode(played(:friday)))
  tab.store(:local, week_key, week_of([bad_friday]))
  expect tab.is_visible(part_notice) and saved_week(tab).progress(:friday) == played(:friday)
}

test "the notice names just the nights that start afresh, each once and in the week's order" {
  bad_tuesday = `{ "best": "x", "night": "tuesday" }`
  (entries, expected) = each(
    (
      "{bad_friday},{won_monday},7,{bad_tuesday},{bad_friday}",
      "Part of the save couldn't be read. Tuesday and Friday start afresh.",
    ),
    (bad_friday.replace("friday", "monday") + ",{won_monday}", "{part_notice}"),
    ("{bad_friday}", "The save of Friday couldn't be read, so the week starts afresh."),
    ("7", "{week_notice}"),
  )

  expect open_saved(week_of([entries])).is_visible(expected)
}

test "the notice stays until it's dismissed, and comes back for new damage" {
  damaged = week_of([won_monday, bad_friday])
  tab = open_saved(damaged)
  wait(10m)
  expect tab.is_visible(friday_notice)
  before = storage_of(tab)
  tab.click(each("Got it", "Dismiss"))
  expect not has_notice(tab) and storage_of(tab) == before
  tab.store(:local, week_key, damaged.replace("x", "y"))
  expect tab.is_visible(friday_notice)
}

test "two tabs both tell of damage to the night in play, until either makes a move" {
  (first, second) = (open_muted(), open_muted())
  first.click("Power on")
  first.store(:local, week_key, `{"nights":[{"night":"friday","best":2}]}`)
  first.store(:local, key_of(:monday), `{"night":"monday","moves":0}`)
  for tab in [first, second] { expect has_notice(tab) and tab.count(css(".amps")) == 0 }
  second.click("Ices")
  expect not has_notice(first) and not has_notice(second)
  first.click("Monday: choose a night")
  expect first.is_visible("Friday, 2 of 3 lanterns")
}

test "a tab that hasn't heard of damage to its night tells of it when its move is dropped" {
  tab = open_muted()
  tab.click("Power on")
  damaged = each("[", `{"night":"monday","moves":0}`)
  tab.store(:local, key_of(:monday), damaged, is_heard: false)
  tab.click("Ices")
  expect has_notice(tab) and tab.stored(:local, key_of(:monday)) == damaged
}

test "damaged text is set aside when a move replaces it" {
  damaged = each("[", week_of([won_monday, bad_friday]), week_of([won_monday, `{"night":"fri`]))
  tab = open_saved(damaged)
  for _ in 0..2 { tab.click("Ices") }
  for suffix in ["", ".told", ".unread"] { expect tab.stored(:local, week_key + suffix) == damaged }
}

test "on a laptop, the notice lies over nothing but the notebook" {
  tab = open_muted()
  tab.resize(1366, 680)
  tab.store(:local, week_key, "[")
  wait(1s)
  toast = tab.bounding_box(css(".toast"))
  for part in tab.bounding_boxes(css(".stage, .auntie, .opening")) {
    expect not toast.overlaps(part)
  }
}

test "a link that saves over damage leaves the notice up, until a move in either tab" {
  damaged = week_of([won_monday, bad_friday])
  (tab, other) = (open_muted(), open_muted())
  tab.store(:local, week_key, damaged)
  tab.visit("/?night={each("wednesday", "friday")}&market=12")
  wait(10m)
  expect tab.is_visible(friday_notice) and tab.stored(:local, "{week_key}.unread") == damaged
  expect tab.is_visible("Market 12") and other.count(css(".amps")) == 1
  (if each(true, false) { tab } else { other }).click(css(".stall:last-child"))
  expect not has_notice(tab)
}

test "after a link, the notice still says that the whole week starts afresh" {
  tab = open_muted()
  tab.store(:local, week_key, "[")
  tab.visit("/?night=monday&market=7")
  expect tab.is_visible(week_notice) and tab.is_visible("Market 7")
  ask_to_deal(tab)
  expect not has_notice(tab)
}

type AfterLink = same_switches | dropped_move | play_and_deal_elsewhere

test "any move ends the notice that a link left up, even one that leaves no trace" {
  (tab, other) = (open_muted(), open_muted())
  tab.click("Power on")
  tab.store(:local, key_of(:friday), "[")
  tab.visit("/?night=wednesday&market=12")
  choose_night(tab, :monday)
  expect tab.is_visible(friday_notice)
  match each(AfterLink.all) {
    :same_switches => tab.click("Trial 1: Noodles and Ices. Everything held at 8 A.")
    :dropped_move => {
      tab.store(:local, key_of(:monday), `{"night":"monday","number":2}`, is_heard: false)
      tab.click("Ices")
    }
    :play_and_deal_elsewhere => {
      other.click("Arcade")
      ask_to_deal(other)
      other.click("Leave it")
    }
  }

  expect not has_notice(tab)
}

test "the notice that a link left up stays dismissed, and gives way to new damage" {
  tab = open_muted()
  tab.click("Power on")
  tab.store(:local, key_of(:friday), "[")
  tab.visit("/?night=monday&market=7")
  tab.click("Leave it")
  expect tab.is_visible("Market 7") and tab.is_visible(friday_notice)

  tab.click("Got it")
  open_muted().visit("/?night=wednesday&market=12")
  expect not has_notice(tab)
  tab.store(:local, key_of(:tuesday), "[")
  expect tab.is_visible("Part of the save couldn't be read. Tuesday starts afresh.")
}
