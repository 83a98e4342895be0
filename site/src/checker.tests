import test_tabs { BrowserTab, css, wait }
import ./player {
  ask_to_deal, check_drawing, choose_night, draw_monday, open_muted, pick, set_fuse, switched_on,
  try_all, try_out,
}
import ./samples { after_trials, monday_trials, saturday_trials }
import ./stored { key_of, load_game, storage_of }

with test_tabs

const proved = "Proved. Every possible wiring has these blackouts."
const unasked = "Does the notebook settle it? Checking is free."

fn said(tab: BrowserTab) -> Text { tab.texts(css(".answer"))[0] }

test "Check names the trial that doesn't fit, switches it on, and costs nothing" {
  tab = open_muted()
  try_all(tab)
  tab.click("Ices")
  expect check_drawing(tab) == "Doesn't fit. Your drawing is wrong about trial 1."
  expect switched_on(tab) == ["Noodles", "Ices", "Popcorn", "Arcade"]
  expect tab.texts(css(".spares-left")) == ["6 spare fuses"] and tab.count(css(".amps")) == 1
}

test "Check suggests a lineup without trying it, and then finds the drawing proved" {
  tab = open_muted()
  try_all(tab)
  draw_monday(tab)
  try_out(tab, ["Ices", "Arcade"])
  try_out(tab, ["Popcorn", "Arcade"])
  expect check_drawing(tab) == "Not proved yet. Try Noodles, Ices and Popcorn."
  expect tab.texts(css(".rocker")) == ["on", "on", "on", "off"] and tab.count(css(".amps")) == 3

  tab.click("Power on")
  expect said(tab) == unasked
  pick(tab, ["Arcade"])
  expect check_drawing(tab) == proved and switched_on(tab) == ["Arcade"]
  set_fuse(tab, "Cord A", "8")
  expect said(tab) == unasked and check_drawing(tab) == proved
}

test "the page says that it's checking, and takes other moves meanwhile" {
  tab = open_muted()
  load_game(tab, :monday, after_trials(:monday, monday_trials))
  tab.press("k")
  tab.press("4")
  expect said(tab) == "Checking…" and switched_on(tab) == ["Arcade"]
  wait(1s)
  expect said(tab) == proved and switched_on(tab) == ["Arcade"]
}

type Change =
  | edit_drawing
  | undo
  | trial
  | tip
  | night
  | market
  | drawing_elsewhere
  | trial_elsewhere

test "an answer goes when what it's about changes, and one that's pending moves no switch" {
  set_time_limit(120s)
  (tab, other) = (open_muted(), open_muted())
  tab.click("Add a cord")
  tab.click("Check my drawing")
  if each(true, false) {
    wait(1s)
    expect said(tab).starts_with("Not proved yet.")
  }

  pick(tab, ["Popcorn"])
  expect said(tab) != unasked
  match Change.all[each(0..Change.all.size)] {
    :edit_drawing => tab.click("Weaker fuse in Generator")
    :undo => tab.click("Undo")
    :trial => tab.click("Power on")
    :tip => tab.click("Ask Auntie")
    :night => { choose_night(tab, :friday) }
    :market => {
      ask_to_deal(tab)
      tab.click("Leave it")
    }
    :drawing_elsewhere => other.click("Add a cord")
    :trial_elsewhere => other.click("Power on")
  }

  switches = switched_on(tab)
  expect said(tab) == unasked
  wait(10s)
  expect said(tab) == unasked and switched_on(tab) == switches
}

test "two tabs can check at once, and neither's switches take away the other's answer" {
  tabs = [open_muted(), open_muted()]
  for tab in tabs { tab.click("Check my drawing") }
  wait(1s)
  tabs[0].click("Ices")
  for tab in tabs {
    expect said(tab) == "Not proved yet. Try Noodles, Ices, Popcorn and Arcade."
    expect switched_on(tab) == ["Noodles", "Popcorn", "Arcade"]
  }
}

test "a pending answer doesn't change the lineup behind the question, or after the opening" {
  (tab, other) = (open_muted(), open_muted())
  tab.click("Check my drawing")
  opener = if each(true, false) { tab } else { other }
  opener.click("Open the market")
  if opener == tab { wait(1s) }
  opener.click("Open up")
  wait(1s)
  expect tab.is_visible("You opened for 10 visitors with Noodles and Ices")
  tab.press("k")
  wait(1s)
  expect switched_on(tab) == ["Noodles", "Ices"] and tab.count(css(".checker")) == 0
}

test "a tab that's behind drops its check, and catches up" {
  tab = open_muted()
  tab.store(:local, key_of(:monday), `{"night":"monday","switches":{"bits":8}}`, is_heard: false)
  newer = storage_of(tab)
  expect check_drawing(tab) == unasked and switched_on(tab) == ["Arcade"]
  expect storage_of(tab) == newer
}

test "with no spare left, Check still answers" {
  tab = open_muted()
  load_game(tab, :tuesday, after_trials(:tuesday, [31, 30, 29, 28, 27, 26, 25, 24, 7]))
  expect tab.texts(css(".spares-left")) == ["0 spare fuses"]
  expect check_drawing(tab)
    == "Not proved yet. With a spare, you could try Arcade, Karaoke and Popcorn."
}

test "Saturday is checked before any trial, one trial from the end, and at the end" {
  set_time_limit(120s)
  tab = open_muted()
  load_game(tab, :saturday, after_trials(:saturday, []))
  expect check_drawing(tab).starts_with("Not proved yet.")
  load_game(tab, :saturday, after_trials(:saturday, saturday_trials))
  expect check_drawing(tab) == "Not proved yet. Try Grill, Boba, Arcade and Goldfish."
  tab.click("Power on")
  expect check_drawing(tab) == proved and tab.texts(css(".spares-left")) == ["10 spare fuses"]
}
