// Steps that the page tests share. They mostly play Monday's first market:
//
// Generator (10 A) ─┬─ Ices (6 A, 8 visitors)
//                   └─ Cord (7 A) ── Noodles (2 A, 2), Popcorn (3 A, 5), Arcade (4 A, 3)
import test_tabs { BrowserTab, css, open_tab, role, wait }
import ./nights { Night }

// With no sound to make, a test can stay in the simulated browser, which is much quicker.
pub fn open_muted(browser: Str = "tab") -> BrowserTab {
  tab = open_tab("/", browser: browser)
  tab.store(:local, "night-market.muted", "true")
  tab
}

// Leaves just these stalls switched on.
pub fn pick(tab: BrowserTab, wanted: [Str]) {
  for name in tab.texts(css(".stall .name")) {
    if tab.is_checked(role(:switch, name)) != wanted.has(name) { tab.click(role(:switch, name)) }
  }
}

pub fn switched_on(tab: BrowserTab) -> List<Text> { tab.texts(css(".stall:not(.is-off) .name")) }

// The night and the market's number, as in "Monday Market 1".
pub fn market_shown(tab: BrowserTab) -> Text { tab.texts(css(".tonight"))[0] }

// Returns the answer.
pub fn check_drawing(tab: BrowserTab) -> Text {
  tab.click("Check my drawing")
  wait(1s)
  tab.texts(css(".answer"))[0]
}

pub fn try_out(tab: BrowserTab, wanted: [Str]) {
  pick(tab, wanted)
  tab.click("Power on")
}

// Each lineup is its stalls' names, with spaces between.
pub fn try_each(tab: BrowserTab, lineups: [Str]) {
  for lineup in lineups { try_out(tab, lineup.words().list()) }
}

pub fn try_all(tab: BrowserTab) {
  for name in tab.texts(css(".stall.is-off .name")) { tab.click(role(:switch, name)) }
  tab.click("Power on")
}

pub fn plug_of(owner: Str) -> Text { css(".plug[aria-label^='{owner} plug']") }

pub fn move_plug(tab: BrowserTab, owner: Str, outlet: Str) {
  tab.click(plug_of(owner))
  tab.click("Plug into {outlet}")
}

pub fn set_fuse(tab: BrowserTab, outlet: Str, amps: Str) {
  tab.type("{outlet} fuse, in amps", amps)
  tab.press("enter")
}

pub fn draw_monday(tab: BrowserTab) {
  tab.click("Add a cord")
  for stall in ["Noodles", "Popcorn", "Arcade"] { move_plug(tab, stall, "Cord A") }
  set_fuse(tab, "Cord A", "7")
  set_fuse(tab, "Generator", "10")
}

pub fn open_with(tab: BrowserTab, wanted: [Str]) {
  pick(tab, wanted)
  tab.click("Open the market")
  tab.click("Open up")
}

// The list's button is named for the night that's showing.
pub fn open_nights(tab: BrowserTab) { tab.click("{market_shown(tab).cut(' ').0}: choose a night") }

fn item_for(night: Night) -> Text { "[role=menuitemradio][aria-label^='{night.label}']" }

pub fn choose_night(tab: BrowserTab, night: Night) {
  open_nights(tab)
  tab.click(css(item_for(night)))
}

// What the list of nights says of one. Its picture of the seal has to agree.
pub fn listed(tab: BrowserTab, night: Night) -> Text {
  open_nights(tab)
  item = item_for(night)
  label = tab.attribute(css(item), "aria-label") else panic("every night has a label")
  expect tab.count(css("{item} .seal")) == Int(label.contains("seal"))
  if label.cut_text("seal of ").1 is some(number) {
    expect tab.count(css("{item} .seal", text: number)) == 1
  }

  tab.press("escape")
  label.replace("{night.label}, ", "")
}

pub fn ask_to_deal(tab: BrowserTab) {
  open_nights(tab)
  tab.click("Deal a new market")
}

// Each kind of thing that a player can do to a night that's under way.
pub type Deed = flip | try_lineup | ask_auntie | redraw | open | deal

pub fn perform(tab: BrowserTab, deed: Deed) {
  match deed {
    :flip => tab.click("Arcade")
    :try_lineup => tab.click("Power on")
    :ask_auntie => tab.click("Ask Auntie")
    :redraw => tab.click("Add a cord")
    :open => {
      tab.click("Open the market")
      tab.click("Open up")
    }
    :deal => {
      ask_to_deal(tab)
      tab.click("Leave it")
    }
  }
}

// The score, and what the results say of the seal.
pub fn outcome(tab: BrowserTab) -> Text { tab.texts(css(".score, .proof > :last-child")).join(" ") }

// The outcome of a night that wins the seal.
pub fn sealed(spares: Int) -> Text {
  "A perfect night! 3 of 3 lanterns. Proved! You win the electrician's seal, with {spares} spares left."
}

// The page is at this market, with this many trials and spares, and has a plain address.
pub fn expect_at(tab: BrowserTab, market: Str, trials: Int, spares: Int) {
  expect market_shown(tab) == market and tab.count(css(".amps")) == trials
  expect tab.texts(css(".spares-left")) == ["{spares} spare fuses"] and tab.address() == "/"
}
