// The button that checks the drawing against the notebook, and its answer.
import ./background
import ./evidence { Answer }
import ./play
import ./sketch
import ./words

var answer: Answer? = none

pub action check() {
  skip if running

  @answer = none
  game = play.game
  found = await background.run(() => game.check())
  if found is :misfit(_, lineup) | :in_doubt(lineup) {
    play.set_switches(lineup)

    // A tab that was behind has dropped that move.
    if play.switches != lineup { return }
  }

  @answer = found
}

pub fn drop_pending() { check.stop() }

// An answer is only true of what was checked. Another tab's flip starts a new sitting, and changes
// none of that.
task forget {
  restart on sketch.drawing, play.evidence, play.night, play.market_number, play.game.is_over()

  drop_pending()
  @answer = none
}

pub view Checker() {
  live trials = play.game.notebook.size

  <section class="checker" aria-label="Checking">
    <p class="fits">
      if @trials == 0 {
        "No trials yet."
      } else {
        "Fits {play.fitting} of {@trials.with_noun("trial", "trials")}."
      }
    </p>
    <p class="answer" role="status">
      if check.running {
        "Checking…"
      } else if @answer is some(given) {
        <Said answer={given}/>
      } else {
        "Does the notebook settle it? Checking is free."
      }
    </p>
    <button on.click={check()}>"Check my drawing"</button>
  </section>
}

view Said(answer: Answer) {
  match answer {
    :misfit(at, _) => {
      <b class="misfit">"Doesn't fit."</b> " Your drawing is wrong about trial {at + 1}."
    }
    :in_doubt(lineup) => {
      advice = if play.game.spares > 0 { "Try" } else { "With a spare, you could try" }
      <b>"Not proved yet."</b> " {advice} {words.names(play.stalls, lineup)}."
    }
    :proved => {
      <b class="proved">"Proved."</b> " Every possible wiring has these blackouts."
    }
  }
}
