// What the page does with a save that's damaged.
import json
import test_tabs { BrowserTab, css }
import ./nights { Night }
import ./player { open_muted }
import ./progress { Week }
import ./samples { played }

with test_tabs

const week_key = "night-market.week"
const won_monday = `{"night":"monday","moves":[{"lineup":{"bits":15},"is_tip":false}],"best":3}`
const bad_friday = `{"night":"friday","moves":"x","best":2}`
const friday_notice = "Part of the save couldn't be read. Friday starts afresh."
const part_notice = "Part of the save couldn't be read. Any night in that part starts afresh."
const week_notice = "The save couldn't be read, so the week starts afresh."

fn week_of(entries: [Str]) -> Text { `{"nights":[` + entries.join(",") + `]}` }

// The text is either there as the page loads, or arrives while it's open.
fn open_saved(text: Str) -> BrowserTab {
  tab = open_muted()
  tab.store(:local, week_key, text)
  if each(true, false) { tab.reload() }
  tab
}

fn has_notice(tab: BrowserTab) -> Bool { tab.screen().contains("couldn't be read") }

test "Monday carries on beside a Friday that can't be read, and a notice names Friday" {
  tab = open_saved(week_of([won_monday, bad_friday]))
  expect tab.texts(css(".amps")) == ["15"] and tab.texts(css(".spares-left")) == ["6 spare fuses"]
  tab.click("Monday: choose a night")
  tab.click("Friday, 0 of 3 lanterns")
  expect tab.texts(css(".spares-left")) == ["12 spare fuses"]
  tab.click("Friday: choose a night")
  tab.click("Monday, 3 of 3 lanterns")
  expect tab.is_visible(friday_notice) and has_notice(tab)

  tab.click("Ices")
  expect not has_notice(tab)
  tab.reload()
  expect tab.texts(css(".amps")) == ["15"] and not has_notice(tab)
  tab.click("Monday: choose a night")
  expect tab.is_visible("Monday, 3 of 3 lanterns")
}

test "damage that has no name is told of, and costs Tuesday no lantern" {
  tab = open_saved(`{"nights":[7,{"night":"tuesday","best":2}]}`)
  expect tab.is_visible(part_notice)
  tab.click("Monday: choose a night")
  expect tab.is_visible("Tuesday, 2 of 3 lanterns")
}

test "if nothing can be read, a notice says that the week starts afresh" {
  tab = open_saved("[")
  expect tab.is_visible(week_notice) and tab.texts(css(".spares-left")) == ["7 spare fuses"]
  tab.click("Power on")
  expect tab.texts(css(".amps")) == ["8"] and not has_notice(tab)
}

test "there's no notice on a first visit, or for a sound save" {
  expect not has_notice(open_muted(browser: "new"))
  expect not has_notice(open_saved(each(week_of([]), week_of([won_monday]))))
}

// Each way to spoil a night's text, and whether that leaves its name to be read.
table Harm     | sound: Str             | spoiled: Str            | leaves_name: Bool {
  wrong_type   | `"is_tip":false`       | `"is_tip":"x"`          | true
  out_of_range | `"main_rating":20`     | `"main_rating":0`       | true
  cord_loop    | `"source":"generator"` | `"source":"a"`          | true
  lost_field   | `,"is_tip":false`      | ""                      | true
  field_twice  | `"number":1`           | `"number":1,"number":1` | true
  lost_bracket | `"moves":[`            | `"moves":`              | true
  lost_quote   | `"number"`             | `"number`               | true
  stray_brace  | `,"number"`            | `},"number"`            | true
  unknown_name | `day"`                 | `"`                     | false
  lost_start   | `{"night":`            | ""                      | false
}

test "whichever night is damaged, and however, the others are saved again just as they were" {
  set_time_limit(120s)
  (victim, harm) = (Night.all[each(0..Night.all.size)], Harm.all[each(0..Harm.all.size)])
  entries = Night.all.map(night => {
    entry = json.encode(played(night))
    if night == victim { entry.replace(harm.sound, harm.spoiled) } else { entry }
  })

  tab = open_muted()
  tab.store(:local, week_key, week_of([entries.join(",")]))
  named = "Part of the save couldn't be read. {victim.label} starts afresh."
  expect tab.is_visible(if harm.leaves_name { named } else { part_notice })

  for _ in 0..2 { tab.click("Ices") }
  saved = json.decode<Week>(tab.stored(:local, week_key) else panic("every move is saved"))
  for night in Night.all {
    expect (saved.progress(night) == played(night)) == (night != victim)
  }
}
