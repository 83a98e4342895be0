// What the page does when a night's saved game is damaged. old_damage.tests has the old week.
import json
import test_tabs { css, wait }
import ./damage { report_damage }
import ./harms { Harm, friday_notice, has_notice }
import ./nights { Night }
import ./player { ask_to_deal, choose_night, listed, open_muted }
import ./progress { Progress }
import ./samples { played }
import ./stored {
  key_of, saved_week, set_storage, snapshot_of, storage_of, store_nights, unread_key,
}

with test_tabs

test "there's no notice on a first visit, or for a sound save" {
  tab = open_muted()
  expect not has_notice(tab)
  store_nights(tab, Night.all.map(played))
  if each(true, false) { tab.reload() }
  expect tab.count(css(".amps")) == 1 and not has_notice(tab)
}

test "damage to a night's own key costs no other night, and is told of until any move" {
  set_time_limit(120s)
  tab = open_muted()
  store_nights(tab, Night.all.map(played))
  (start, entry) = (storage_of(tab), json.encode(played(:friday)))
  others = [entry[..entry.size - 1], "", "[", json.encode(played(:monday))]
  for damaged in Harm.all.map(harm => entry.replace(harm.sound, harm.spoiled)) + others {
    set_storage(tab, start)
    tab.store(:local, key_of(:friday), damaged)
    expect tab.is_visible(friday_notice)

    for _ in 0..2 { tab.click("Ices") }
    expect not has_notice(tab) and tab.stored(:local, unread_key) == damaged
    saved = saved_week(tab)
    expect report_damage(snapshot_of(tab)) is none
    expect saved.progress(:friday) == Progress { night: :friday }
    for night in Night.all {
      expect night == :friday or saved.progress(night) == played(night)
    }
  }
}

test "a night that's played again after damage is told of again, even for the same damage" {
  tab = open_muted()
  store_nights(tab, [played(:monday)])
  if each(true, false) { tab.reload() }
  choose_night(tab, :friday)
  for _ in 0..2 {
    tab.store(:local, key_of(:friday), "[")
    expect tab.is_visible(friday_notice)
    choose_night(tab, :monday)
    tab.click("Ices")
    choose_night(tab, :friday)
    tab.click("Ices")
    expect not has_notice(tab)
  }
}

test "two tabs both tell of damage to the night in play, until either makes a move" {
  (first, second) = (open_muted(), open_muted())
  first.click("Power on")
  store_nights(first, [Progress { night: :friday, best: 2 }])
  first.store(:local, key_of(:monday), `{"night":"monday","moves":0}`)
  for tab in [first, second] { expect has_notice(tab) and tab.count(css(".amps")) == 0 }
  second.click("Ices")
  expect not has_notice(first) and not has_notice(second)
  expect listed(first, :friday) == "2 of 3 lanterns"
}

test "a tab that hasn't heard of damage to its night tells of it when its move is dropped" {
  tab = open_muted()
  tab.click("Power on")
  damaged = each("[", `{"night":"monday","moves":0}`)
  tab.store(:local, key_of(:monday), damaged, is_heard: false)
  tab.click("Ices")
  expect has_notice(tab) and tab.stored(:local, key_of(:monday)) == damaged
}

test "on a laptop, the notice lies over nothing but the notebook" {
  tab = open_muted()
  tab.resize(1366, 680)
  tab.store(:local, key_of(:wednesday), "[")
  wait(1s)
  toast = tab.bounding_box(css(".toast"))
  for part in tab.bounding_boxes(css(".stage, .auntie, .opening")) {
    expect not toast.overlaps(part)
  }
}

test "after a link, the notice still says that the week starts afresh, if nothing else was saved" {
  tab = open_muted()
  tab.store(:local, key_of(:friday), "[")
  tab.visit("/?night=monday&market=7")
  expect tab.is_visible("The save of Friday couldn't be read, so the week starts afresh.")
  expect tab.is_visible("Market 7") and tab.stored(:local, unread_key) == "["
  ask_to_deal(tab)
  expect not has_notice(tab)
}

type AfterLink = same_switches | dropped_move | play_and_deal_elsewhere

test "any move ends the notice that a link left up, even one that leaves no trace" {
  (tab, other) = (open_muted(), open_muted())
  tab.click("Power on")
  tab.store(:local, key_of(:friday), "[")
  tab.visit("/?night=wednesday&market=12")
  choose_night(tab, :monday)
  expect tab.is_visible(friday_notice)
  match each(AfterLink.all) {
    :same_switches => tab.click("Trial 1: Noodles and Ices. Everything held at 8 A.")
    :dropped_move => {
      tab.store(:local, key_of(:monday), `{"night":"monday","number":2}`, is_heard: false)
      tab.click("Ices")
    }
    :play_and_deal_elsewhere => {
      other.click("Arcade")
      ask_to_deal(other)
      other.click("Leave it")
    }
  }

  expect not has_notice(tab)
}

test "the notice that a link left up stays dismissed, and gives way to new damage" {
  tab = open_muted()
  tab.click("Power on")
  tab.store(:local, key_of(:friday), "[")
  tab.visit("/?night=monday&market=7")
  tab.click("Leave it")
  expect tab.is_visible("Market 7") and tab.is_visible(friday_notice)

  tab.click("Got it")
  open_muted().visit("/?night=wednesday&market=12")
  expect not has_notice(tab)
  tab.store(:local, key_of(:tuesday), "[")
  expect tab.is_visible("Part of the save couldn't be read. Tuesday starts afresh.")
}
