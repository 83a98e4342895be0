// The search for a rival: a wiring that the notebook allows, but whose blackouts aren't the
// drawing's. Nothing here sees the buried wiring.
//
// A wiring is searched for as a list of fuses, from the far ends in to the generator. Fuses are
// taken in the order of their stalls' bits, which puts each before those that feed it. A cord with
// no stalls, or one that can never blow, does nothing. Two fuses with the same stalls act as the
// weaker alone, and only one of them ever blows. So all of those are left out.
import ./evidence { Evidence }
import ./fuses { Fuse, blackout }
import ./lineup { Lineup }
import ./stalls { total_draw }
import ./survey
import ./wiring { Wiring, max_rating }

pub data Rival { wiring: Wiring, lineup: Lineup }

// A fuse whose rating could be any from `low` to `high`, since no trial tells those apart.
data Guess { stalls: Lineup, low: Int, high: Int }

// A trial that had a blackout, partway through the fuses.
data Replay { lit: Lineup, ends_lit: Lineup, left_to_blow: Int }

// A lineup, and the stalls of it that the drawing leaves lit.
data Question { lineup: Lineup, lit: Lineup }

// `amps` and `carried` are indexed by the bits of a set of stalls. They have what those stalls
// draw, and the most that they've been seen to draw and stay lit.
type Search {
  street: Lineup,
  amps: List<Int>,
  carried: List<Int>,
  questions: List<Question>,
  takes_any: Bool,
  guesses: List<Guess> = [],
  fewest_cords: Int,
  found: (List<Fuse>, Lineup)? = none,
}

// Finds the first of these lineups on which any possible wiring differs from the drawing. With
// `takes_any`, it stops at whichever it comes to.
pub fn find_rival(
  evidence: Evidence,
  drawing: Wiring,
  lineups: [Lineup],
  takes_any: Bool = false,
) -> Rival? {
  var search = Search(evidence, drawing, lineups, takes_any)
  replays = evidence.trials.filter(trial => trial.seen.blown > 0).map(trial => Replay {
    lit: trial.lineup,
    ends_lit: trial.lineup.without(trial.seen.dark),
    left_to_blow: trial.seen.blown,
  })

  // A notebook that settles little is the slowest to search, but it tends to allow a rival with the
  // drawing's own cords. So those are tried first.
  sets = Lineup.all(evidence.stalls.size).filter(set => not set.is_empty() and set != search.street)
  drawn = drawing.fuses().map(fuse => fuse.stalls)
  search.try_all(replays, sets.filter(set => drawn.has(set)), evidence.cords)
  search.try_all(replays, sets, evidence.cords)

  (fuses, lineup) = try search.found
  wiring = survey.draw(evidence.stalls.size, fuses) else panic("the fuses are those of a tree")
  Rival { wiring, lineup }
}

fn Search.new(evidence: Evidence, drawing: Wiring, lineups: [Lineup], takes_any: Bool) -> Search {
  sets = Lineup.all(evidence.stalls.size)
  amps = sets.map(set => total_draw(evidence.stalls, set))
  seen_lit = evidence.trials.map(trial => trial.lineup.without(trial.seen.dark))
  carried = sets.map(set => {
    var most = 0
    for lit in seen_lit { most = max(most, amps[lit.among(set).bits]) }
    most
  })

  drawn = drawing.fuses()
  questions = lineups
    .map(lineup => Question {
      lineup,
      lit: lineup.without(blackout(evidence.stalls, drawn, lineup)),
    })
    // Stalls that have been lit together hold in every possible wiring.
    .filter(it => it.lit != it.lineup or carried[it.lineup.bits] < amps[it.lineup.bits])

  street = Lineup.first(evidence.stalls.size)
  Search { street, amps, carried, questions, takes_any, fewest_cords: evidence.cords }
}

// A cord is idle if it blows in no trial. A possible wiring is still possible without its idle
// cords, so it only has room for as many as the smallest possible wiring leaves over.
fn Search.try_all(edit self, replays: [Replay], sets: [Lineup], most_cords: Int) {
  for cords in 0..=most_cords { @extend(replays, sets, cords, max(0, cords - @fewest_cords)) }
}

// Tries every way to add just this many more cords, at most `idle` of them idle, and a generator.
// `sets` has the sets of stalls that the next cord could feed.
fn Search.extend(edit self, replays: [Replay], sets: [Lineup], cords: Int, idle: Int) {
  if cords == 0 { return @add_fuse(replays, @street, [], 0, 0) }
  for at, stalls in sets {
    if @questions.is_empty() { return }
    @add_fuse(replays, stalls, sets[at + 1..], cords, idle)
  }
}

fn is_inside_or_apart(inner: Lineup, outer: Lineup) -> Bool {
  inner.without(outer).is_empty() or inner.among(outer).is_empty()
}

// Tries each band of ratings for a fuse on these stalls, with `later` fuses still to come.
fn Search.add_fuse(
  edit self,
  replays: [Replay],
  stalls: Lineup,
  rest: [Lineup],
  later: Int,
  idle: Int,
) {
  (lowest, highest) = @limits(replays, stalls, later) else return
  sets = if later > 1 { rest.filter(set => is_inside_or_apart(stalls, set)) } else { [] }
  var low = lowest
  while low <= highest {
    var high = highest, is_idle = true
    for replay in replays {
      load = @load(replay.lit, stalls)
      if load > low { (high, is_idle) = (min(high, load - 1), false) }
    }

    @guesses.push(Guess { stalls, low, high })
    if later == 0 {
      @question()
    } else if not is_idle {
      @extend(replays.map(replay => @past_fuse(replay, stalls, low)), sets, later - 1, idle)
    } else if idle > 0 and low < @amps[stalls.bits] {
      @extend(replays, sets, later - 1, idle - 1)
    }

    _ = @guesses.pop()
    low = high + 1
  }
}

// The ratings at which a fuse on these stalls leaves every trial able to end as it did.
fn Search.limits(self, replays: [Replay], stalls: Lineup, later: Int) -> (Int, Int)? {
  var low = max(1, @carried[stalls.bits]), high = max_rating
  for replay in replays {
    load = @load(replay.lit, stalls)
    if not replay.can_hold(stalls, later) { high = min(high, load - 1) }
    if not replay.blown(stalls).can_end(later) { low = max(low, load) }
    if low > high { return none }
  }

  (low, high)
}

fn Search.load(self, lit: Lineup, stalls: Lineup) -> Int { @amps[lit.bits & stalls.bits] }

fn Search.past_fuse(self, replay: Replay, stalls: Lineup, rating: Int) -> Replay {
  if @load(replay.lit, stalls) > rating { replay.blown(stalls) } else { replay }
}

fn Replay.blown(self, stalls: Lineup) -> Replay {
  Replay { ..self, lit: @lit.without(stalls), left_to_blow: @left_to_blow - 1 }
}

// Each fuse that blows puts out a stall that was lit, and the generator's would put out them all.
fn Replay.can_end(self, later: Int) -> Bool {
  may_blow = if @ends_lit.is_empty() { later } else { max(0, later - 1) }
  @ends_lit.without(@lit).is_empty()
    and 0 <= @left_to_blow <= may_blow
    and (@left_to_blow == 0) == (@lit == @ends_lit)
}

// A later fuse takes all of these stalls or none, so it can't put out just some of them.
fn Replay.can_hold(self, stalls: Lineup, later: Int) -> Bool {
  staying = @ends_lit.among(stalls)
  @can_end(later) and (staying.is_empty() or staying == @lit.among(stalls))
}

// The guesses are a possible wiring. Once it differs on a lineup, only earlier ones are of
// interest.
fn Search.question(edit self) {
  @fewest_cords = min(@fewest_cords, @guesses.size - 1)
  for at in 0..@questions.size {
    Question { lineup, lit } = @questions[at]
    fuses = @differing(0, lineup, lit) else continue
    @found = (fuses, lineup)
    return @questions.truncate(if @takes_any { 0 } else { at })
  }
}

// Ratings for the guesses from `at` on, if there are any that leave other stalls lit than `drawn`.
fn Search.differing(self, at: Int, lit: Lineup, drawn: Lineup) -> List<Fuse>? {
  guess = @guesses.get(at) else return if lit == drawn { none } else { some([]) }
  (stalls, load) = (guess.stalls, @load(lit, guess.stalls))
  if load <= guess.high and @differing(at + 1, lit, drawn) is some(rest) {
    return [Fuse { rating: guess.high, stalls }] + rest
  }

  if load > guess.low and @differing(at + 1, lit.without(stalls), drawn) is some(rest) {
    return [Fuse { rating: guess.low, stalls }] + rest
  }

  none
}
