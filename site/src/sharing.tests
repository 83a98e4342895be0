// Following and copying links on the page.
import test_tabs { BrowserTab, css, open_blank_tab, wait }
import url
import ./nights { Night }
import ./player {
  ask_to_deal, choose_night, draw_monday, expect_at, listed, market_shown, open_muted, open_nights,
  open_with, try_all, try_each, try_out,
}
import ./progress { Progress }
import ./samples { played }
import ./screens { Screen, expect_in_view, expect_inside, open_both_ways }
import ./stored { saved_week, snapshot_of, store_last_night, store_nights }

with test_tabs

const no_market = "That link names no market."
const wednesday_12 = "Popcorn 5 A, Grill 8 A, Noodles 7 A, Goldfish 6 A, Boba 2 A, Arcade 3 A"

// A muted browser whose first page is at this address.
fn follow(address: Str, browser: Str = "tab") -> BrowserTab {
  tab = open_blank_tab(browser: browser)
  tab.store(:local, "night-market.muted", "true")
  tab.visit(address)
  tab
}

fn street(tab: BrowserTab) -> Text {
  tab.texts(css(".stall :is(.name, .draw)")).chunks(2).map(stall => stall.join(" ")).join(", ")
}

// This wins three lanterns and a seal of 5.
fn win_monday(tab: BrowserTab) {
  try_each(tab, [
    "Noodles Ices Popcorn Arcade",
    "Ices Arcade",
    "Popcorn Arcade",
    "Noodles Ices Popcorn",
  ])
  draw_monday(tab)
  open_with(tab, ["Ices", "Popcorn"])
}

test "a link deals its market and leaves a plain address, and a reload carries on there" {
  tab = follow("/?night=wednesday&market=12")
  expect_at(tab, "Wednesday Market 12", 0, 10)
  expect street(tab) == wednesday_12 and not tab.is_visible(no_market)
  try_all(tab)
  expect tab.texts(css(".headline")) == ["Grill and Noodles went dark, and 1 fuse blew."]
  tab.reload()
  expect_at(tab, "Wednesday Market 12", 1, 9)
}

test "a link adds no step for Back" {
  tab = follow("/?from=before")
  tab.visit(each("/?night=wednesday&market=12#top", "/?night=sunday&market=3"))
  expect tab.address() == "/"
  tab.back()
  expect tab.address() == "/?from=before"
}

test "a link to the night's own market keeps its results, and one to another keeps its prizes" {
  set_time_limit(120s)
  tab = open_muted()
  win_monday(tab)
  results = tab.screen()
  tab.visit("/?night=monday&market=1")
  expect tab.screen() == results and tab.count(css(".proof .seal", text: "5")) == 1

  tab.visit("/?night=monday&market=7")
  expect_at(tab, "Monday Market 7", 0, 7)
  expect street(tab) == "Noodles 2 A, Popcorn 4 A, Karaoke 5 A, Goldfish 6 A"
  expect tab.count(css(".box")) == 1 and tab.value("Generator fuse, in amps") == "17"
  expect listed(tab, :monday) == "3 of 3 lanterns, seal of 5"
  ask_to_deal(tab)
  for _ in 0..2 {
    expect_at(tab, "Monday Market 8", 0, 7)
    expect street(tab) == "Popcorn 3 A, Karaoke 2 A, Boba 5 A, Arcade 6 A"
    tab.reload()
  }
}

test "a link leaves the night that was being played, and ignores the rest of the address" {
  tab = open_muted()
  try_all(tab)
  tab.visit("/?night=wednesday&market=12&from=chat")
  expect_at(tab, "Wednesday Market 12", 0, 10)
  expect listed(tab, :monday) == "0 of 3 lanterns"
  choose_night(tab, :monday)
  expect_at(tab, "Monday Market 1", 1, 6)
}

test "neither the order of a link's parts nor anything beside them matters" {
  tab = follow(
    each("/?a=%ff&market=012&b&night=wednesday#c", "/?night=wednesday&market=12&market=3")
  )
  expect_at(tab, "Wednesday Market 12", 0, 10)
}

test "a link that names no market gives a notice, and saves nothing" {
  tab = follow(
    each(
      "/?night=sunday&market=3",
      "/?night=friday",
      "/?market=3",
      "/?night=friday&market=-1",
      "/?night=friday&market=2.5",
      "/?night=friday&market=4294967296",
      "/?night=friday&market=%ff",
      "/?night=&market=",
      "/?night",
    )
  )

  wait(10m)
  expect tab.is_visible(no_market) and tab.stored_keys(:local) == ["night-market.muted"]
  expect_at(tab, "Monday Market 1", 0, 7)
  tab.click("Dismiss")
  expect not tab.is_visible(no_market)
}

test "after a link that names no market, the last night carries on" {
  tab = follow("/?night=wednesday&market=12")
  try_all(tab)
  tab.visit("/?night=friday&market=x")
  expect tab.is_visible(no_market)
  expect_at(tab, "Wednesday Market 12", 1, 9)
}

test "an address that has no link gives no notice, and is left alone" {
  tab = follow("/?from=chat")
  expect not tab.is_visible(no_market) and market_shown(tab) == "Monday Market 1"
  expect tab.address() == "/?from=chat"
}

test "the lowest and highest numbers are markets, and dealing goes round from one to the other" {
  tab = follow("/?night=saturday&market=4294967295")
  expect_at(tab, "Saturday Market 4294967295", 0, 16)
  expect street(tab)
    == "Boba 9 A, Popcorn 3 A, Goldfish 7 A, Grill 4 A, Ices 2 A, Arcade 5 A, Noodles 8 A, Karaoke 6 A"
  tab.visit("/?night=monday&market=0")
  expect street(tab) == "Noodles 6 A, Arcade 5 A, Ices 3 A, Goldfish 2 A"
  tab.visit("/?night=monday&market=4294967295")
  ask_to_deal(tab)
  expect_at(tab, "Monday Market 0", 0, 7)
}

test "a market that was left can be played again, and wins lanterns and a seal" {
  set_time_limit(120s)
  tab = open_muted()
  try_all(tab)
  ask_to_deal(tab)
  tab.click("Leave it")
  tab.visit("/?night=monday&market=1")
  expect_at(tab, "Monday Market 1", 0, 7)
  win_monday(tab)
  expect listed(tab, :monday) == "3 of 3 lanterns, seal of 5"
}

// Every night is under way, and has a best score and a seal.
fn busy_week(last_night: Night) -> BrowserTab {
  tab = open_muted()
  store_nights(tab, Night.all.map(played))
  store_last_night(tab, last_night)
  tab
}

test "a link to a game that's under way shows it as it stands, and asks nothing" {
  tab = busy_week(each(Night.monday, Night.wednesday))
  before = snapshot_of(tab)
  tab.visit("/?night=wednesday&market=1")
  expect tab.count(css("dialog")) == 0 and snapshot_of(tab) == before
  tab.reload()
  expect_at(tab, "Wednesday Market 1", 1, 9)
}

test "a link doesn't throw out a game that's under way without a yes" {
  tab = busy_week(each(Night.monday, Night.wednesday))
  before = snapshot_of(tab)
  tab.visit("/?night=wednesday&market=12")
  expect tab.is_visible(
    "The link is to Wednesday's market 12. This market's notebook and drawing will be thrown away."
  )

  match each("cancel", "escape", "reload") {
    "cancel" => tab.click("Cancel")
    "escape" => tab.press("escape")
    else => tab.reload()
  }

  expect tab.count(css("dialog")) == 0 and snapshot_of(tab) == before
  expect_at(tab, "Wednesday Market 1", 1, 9)
}

test "after a yes, a link has changed only its own night, which keeps its score and its seal" {
  tab = busy_week(:monday)
  linked = Night.all[each(0..Night.all.size)]
  tab.visit("/?night={linked.name}&market=12")
  tab.click("Leave it")
  expect_at(tab, "{linked.label} Market 12", 0, linked.spares)
  for night in Night.all {
    was = played(night)
    afresh = Progress { night, number: 12, seal: was.seal, best: was.best }
    expect saved_week(tab).progress(night) == if night == linked { afresh } else { was }
  }
}

test "another tab follows a link in its own night, and isn't moved by one to another" {
  first = open_muted()
  _ = follow("/?night=monday&market=7")
  expect_at(first, "Monday Market 7", 0, 7)
  _ = follow("/?night=wednesday&market=12")
  expect_at(first, "Monday Market 7", 0, 7)
}

test "a link's question is withdrawn if another tab plays on" {
  first = open_muted()
  try_out(first, ["Ices"])
  second = follow("/?night=monday&market=7")
  expect second.is_visible("Leave it")
  try_out(first, ["Noodles"])
  expect not second.is_visible("Leave it")
  for tab in [first, second] { expect_at(tab, "Monday Market 1", 2, 7) }
}

test "a link is followed even if nothing can be saved" {
  tab = open_muted()
  tab.set_storage_full(true)
  tab.visit("/?night=wednesday&market=12")
  try_all(tab)
  expect_at(tab, "Wednesday Market 12", 1, 9)
}

test "a link that's opened in a background tab is followed there" {
  tab = open_muted()
  tab.hide()
  tab.visit("/?night=wednesday&market=12")
  expect saved_week(tab).progress(:wednesday).number == 12
}

fn copy_link_in(tab: BrowserTab) {
  open_nights(tab)
  tab.click("Copy a link to this market")
}

// The link's path and all that follows it. It has to name the site too.
fn on_site(link: Str) -> Text {
  expect url.parse(link)?.normalized_scheme() is some("http" | "https")
  "/{(link.cut_text("://").1 else panic("it has a scheme")).cut('/').1 else panic("it has a path")}"
}

test "a copied link gives a friend the same market, and none of the sender's play" {
  tab = follow("/?night=wednesday&market=12")
  try_all(tab)
  if each(true, false) { open_with(tab, ["Boba"]) }
  tab.visit("/?from=chat#top")
  before = snapshot_of(tab)
  copy_link_in(tab)
  link = on_site(tab.copied() else panic("nothing was copied"))
  expect link == "/?night=wednesday&market=12" and snapshot_of(tab) == before
  expect tab.is_visible("Link copied.") and tab.count(css("dialog")) == 0

  friend = follow(link, browser: "friend")
  expect street(friend) == wednesday_12
  expect_at(friend, "Wednesday Market 12", 0, 10)
}

test "the link is to the market that's showing now" {
  tab = follow("/?night=wednesday&market=12")
  expect listed(tab, :monday) == "0 of 3 lanterns"
  choose_night(tab, :monday)
  ask_to_deal(tab)
  copy_link_in(tab)
  expect tab.copied().map(link => on_site(link)) == "/?night=monday&market=2"
}

type Refusal {}

Refusal is Copier {
  fn write(self, _text: Str) -> Copier.write { :refused }
}

test "if the browser won't copy the link, it's shown, and isn't said to be copied"
    with Copier = Refusal {} {
  tab = follow("/?night=wednesday&market=12")
  copy_link_in(tab)
  expect on_site(tab.value(css("textarea"))) == "/?night=wednesday&market=12"
  expect tab.is_focused(css("textarea")) and not tab.screen().contains("copied")
  tab.press("c")
  if each(true, false) { tab.click("Done") } else { tab.press("escape") }
  expect tab.count(css("dialog")) == 0 and tab.count(css(".box")) == 1
}

test "the list of nights and the longest link fit a laptop and a phone" with Copier = Refusal {} {
  set_time_limit(120s)
  screen = each(Screen.all)
  tab = open_both_ways(screen)
  tab.visit("/?night=wednesday&market=4294967295")
  for (step, part) in [(css(".nights"), "[role=menu]"), ("Copy a link to this market", "dialog")] {
    tab.click(step)
    wait(1s)
    expect_in_view(tab, screen, part, 1)
  }

  expect_inside(tab, "textarea", "dialog")
  expect not tab.overflows_horizontally(css("textarea"))
}

test "the help tells of links" {
  tab = open_muted()
  tab.click("How to play")
  expect tab.has_text(css("dialog"), "Copy a link to this market is in the list of nights.")
}
