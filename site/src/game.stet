// One night's play: the trials, the spare fuses that they use up, the drawing and the opening.
must only panic explicitly

import ./evidence { Answer, Evidence }
import ./lineup { Lineup }
import ./market { Market, Sighting, Verdict }
import ./stalls { total_crowd, total_draw }
import ./wiring { Wiring, max_rating }

// What Auntie charges for a tip, in spare fuses.
pub const tip_price = 2

// A line of the notebook. A tip is one that Auntie remembered, and the player didn't have to try.
pub data Trial { lineup: Lineup, seen: Sighting, is_tip: Bool }

pub fn Trial.cost(self) -> Size {
  if @is_tip { tip_price } else { @seen.blown }
}

// There's a verdict once the market has opened, and then the night is over. `was_proved` is settled
// at the same moment, so that no reload or new market can come between an opening and its seal.
pub type Game {
  pub readonly market: Market,
  pub readonly budget: Size,
  pub readonly spares: Size,
  pub readonly notebook: List<Trial> = [],
  pub readonly drawing: Wiring,
  pub readonly verdict: Verdict? = none,
  pub readonly was_proved: Bool = false,
}
  claim @drawing.sockets.size == @market.stalls.size
  // The notebook never lies, and no lineup is paid for twice.
  claim every trial in @notebook { trial.seen == @market.sighting(trial.lineup) }
  claim every later, trial in @notebook {
    every earlier in 0..later { @notebook[earlier].lineup != trial.lineup }
  }
  claim @spares == max(0, @budget - @notebook.sum(trial => trial.cost()))
  // Each trial had a spare in hand when it was made, and each tip had two.
  claim every at, trial in @notebook {
    in_hand = @budget - @notebook[..at].sum(earlier => earlier.cost())
    not trial.lineup.is_empty() and in_hand >= if trial.is_tip { 2 } else { 1 }
  }
  // The verdict is on the drawing that's there now.
  claim if @verdict is some(given) {
    not given.lineup.is_empty() and given == @market.judge(@drawing, given.lineup)
  }
  claim @was_proved
    == (@verdict is some(given)
      and given.mistake is none
      and evidence_of(@market, @notebook).proves(@drawing))
  // These hold for every move, even one that's added later. None touches the buried market or the
  // budget, rewrites the notebook or gives a spare back, and none does anything after the opening.
  claim every method { identical(@market, old @market) and @budget == old @budget }
  claim every method { @notebook.starts_with(old @notebook) }
  claim every method { @spares <= old @spares }
  claim every method {
    if old @is_over() { identical(self, old self) }
  }

// The drawing starts with no cords, and a main fuse that would carry everything.
fn blank_drawing(market: Market) -> Wiring {
  everything = total_draw(market.stalls, Lineup.first(market.stalls.size))
  Wiring(market.stalls.size, everything.clamp(1, max_rating))
}

pub fn Game.new(take market: Market, budget: Size) -> Game {
  claim identical(result.market, market) and result.budget == budget and result.spares == budget
  claim result.notebook.is_empty() and result.drawing.cords.size == 0 and not result.is_over()

  drawing = blank_drawing(market)
  Game { market, budget, spares: budget, drawing }
}

pub fn Game.is_over(self) -> Bool { @verdict is not none }

// Whether leaving now would lose anything that the player has done and not finished.
pub fn Game.is_under_way(self) -> Bool {
  claim result == (@verdict is none and self != Game(@market, @budget))

  not @is_over() and (@notebook.size > 0 or @drawing != blank_drawing(@market))
}

pub fn Game.trial_of(self, lineup: Lineup) -> Trial? {
  claim (result is none) == every trial in @notebook { trial.lineup != lineup }
  claim if result is some(trial) { @notebook.has(trial) and trial.lineup == lineup }

  @notebook.first_where(trial => trial.lineup == lineup)
}

// What the player can expect from opening with a lineup.
pub type Prospect = brings(visitors: Int) | blows | would_bring(visitors: Int)

pub fn Game.prospect(self, lineup: Lineup) -> Prospect {
  // It goes by the notebook and the stalls' signs alone, so it gives nothing away.
  spec crowd = total_crowd(@market.stalls, lineup)
  claim every trial in @notebook {
    if trial.lineup == lineup {
      if trial.seen.blown == 0 { result == :brings(crowd) } else { result == :blows }
    }
  }

  claim (result == :would_bring(crowd)) == every trial in @notebook { trial.lineup != lineup }

  // No crowd is promised to a lineup that goes dark, and none that stays lit is warned against.
  claim if result is :brings(_) { @market.supports(lineup) }
  claim if result is :blows { not @market.supports(lineup) }

  visitors = total_crowd(@market.stalls, lineup)
  trial = @trial_of(lineup) else return :would_bring(visitors)
  if trial.seen.blown == 0 { :brings(visitors) } else { :blows }
}

pub fn Game.can_try(self, lineup: Lineup) -> Bool {
  spec is_new = every trial in @notebook { trial.lineup != lineup }
  claim result == (@verdict is none and @spares >= 1 and not lineup.is_empty() and is_new)

  not @is_over() and @spares > 0 and not lineup.is_empty() and @trial_of(lineup) is none
}

pub fn Game.can_afford_tip(self) -> Bool {
  claim result == (@verdict is none and @spares >= 2)

  not @is_over() and @spares >= tip_price
}

// Adds the lineup to the notebook and pays for it, if that's allowed.
pub fn Game.record(edit self, lineup: Lineup, is_tip: Bool = false) {
  claim identical(self, Game { ..old self, spares: @spares, notebook: @notebook })

  spec is_allowed = old @can_try(lineup) and (not is_tip or old @spares >= 2)
  spec seen = (old @market).sighting(lineup)
  claim if is_allowed {
    @notebook == old @notebook + [Trial { lineup, seen, is_tip }]
      and @spares == max(0, old @spares - if is_tip { 2 } else { seen.blown })
  } else {
    identical(self, old self)
  }

  if not @can_try(lineup) or (is_tip and not @can_afford_tip()) { return }
  trial = Trial { lineup, seen: @market.sighting(lineup), is_tip }
  @spares = max(0, @spares - trial.cost())
  @notebook.push(trial)
}

pub fn Game.redraw(edit self, take drawing: Wiring) {
  claim if old @is_over() or drawing.sockets.size != @market.stalls.size {
    identical(self, old self)
  } else {
    identical(self, Game { ..old self, drawing })
  }

  if not @is_over() and drawing.sockets.size == @market.stalls.size { @drawing = drawing }
}

// All that the player can see of the market.
pub fn Game.evidence(self) -> Evidence {
  // The buried wiring is never ruled out.
  claim result.allows(@market.wiring)

  // The drawing fits a trial just if it has the real blackout for that lineup.
  claim every trial in @notebook {
    result.fits(@drawing, trial) == @market.agrees(@drawing, trial.lineup)
  }

  evidence_of(@market, @notebook)
}

fn evidence_of(market: Market, notebook: [Trial]) -> Evidence {
  Evidence { stalls: market.stalls, cords: market.wiring.cords.size, trials: notebook }
}

pub fn Game.check(self) -> Answer {
  // It goes by what the player can see, so it gives nothing away.
  claim result == @evidence().check(@drawing)

  // A drawing that's called proved is accepted, and a suggestion is news.
  claim if result is :proved { @market.mistake_in(@drawing) is none }
  claim if result is :in_doubt(lineup) { @trial_of(lineup) is none }

  answer = @evidence().check(@drawing)
  if answer is :proved and @market.mistake_in(@drawing) is not none {
    panic("the search missed the buried wiring")
  }

  answer
}

pub type Advice = looks_right | reread(Lineup) | remembers(Lineup)

// Auntie names a lineup that the drawing gets wrong. She only charges if it's news.
pub fn Game.ask_auntie(edit self) -> Advice? {
  claim (result is none) == not old @can_afford_tip()
  claim result is some(:remembers(_)) or identical(self, old self)
  claim if result is some(:looks_right) { @market.mistake_in(@drawing) is none }
  claim identical(self, Game { ..old self, spares: @spares, notebook: @notebook })

  // A paid tip is a lineup that the drawing gets wrong. It's written down, for exactly two spares.
  claim if result is some(:remembers(lineup)) {
    @market.offers(lineup)
      and not @market.agrees(@drawing, lineup)
      and @notebook
        == old @notebook + [Trial { lineup, seen: @market.sighting(lineup), is_tip: true }]
      and @spares == old @spares - 2
  }

  claim if result is some(:reread(lineup)) {
    @trial_of(lineup) is not none and not @market.agrees(@drawing, lineup)
  }

  // Nobody pays to hear that their drawing is wrong when their notebook already shows it.
  claim every trial in old @notebook {
    @market.agrees(@drawing, trial.lineup) or @spares == old @spares
  }

  if not @can_afford_tip() { return none }
  evidence = @evidence()
  if @notebook.first_where(trial => not evidence.fits(@drawing, trial)) is some(misfit) {
    return Advice.reread(misfit.lineup)
  }

  lineup = @market.mistake_in(@drawing) else return Advice.looks_right

  // The drawing fits the whole notebook, so a lineup that it gets wrong is a new one.
  prove @can_try(lineup)
  @record(lineup, is_tip: true)
  Advice.remembers(lineup)
}

pub fn Game.open(edit self, lineup: Lineup) {
  claim identical(self, Game { ..old self, verdict: @verdict, was_proved: @was_proved })
  claim if old @is_over() or lineup.is_empty() { identical(self, old self) }
  claim if not old @is_over() and not lineup.is_empty() {
    @verdict == @market.judge(@drawing, lineup)
  }

  if @is_over() or lineup.is_empty() { return }
  verdict = @market.judge(@drawing, lineup)
  @was_proved = verdict.mistake is none and @evidence().proves(@drawing)
  @verdict = verdict
}

// The electrician's seal, which bears the number of spares left.
pub fn Game.seal(self) -> Size? {
  spec is_perfect = @verdict is some(given) and given.lanterns() == 3
  claim if @evidence().check(@drawing) returns answer {
    (result is not none) == (is_perfect and answer is :proved)
  }

  claim if result is some(number) { number == @spares and number <= @budget }

  if @was_proved and @verdict?.lanterns() == 3 { @spares } else { none }
}
