// The main switch, the spare fuses, and a line on what has just happened.
import icons { Icon }
import ./play
import ./words

fn headline() -> Text {
  if play.switches.is_empty() { return "Pick some stalls to switch on." }
  if play.seen is some(seen) { return words.what_happened(play.stalls, play.switches, seen) }
  "{play.switches.places().size.with_noun("stall", "stalls")} drawing {play.load} A. Will it hold?"
}

fn next_step() -> Str {
  if play.game.spares == 0 {
    return "No spares left. Finish your drawing, pick a lineup and open."
  }

  if play.game.notebook.is_empty() {
    return "Press stalls to switch them, and blow fuses on purpose to learn how they're wired."
  }

  seen = play.seen else return "A lineup that holds is free. Each fuse that blows takes a spare."
  if not play.is_fresh { return "That lineup is already in your notebook." }
  if seen.blown == 0 { return "That cost nothing. Can it take more?" }
  if seen.blown == 1 {
    return "The dark stalls all draw through the fuse that blew."
  }

  "Each dark stall draws through a fuse that blew. But which?"
}

pub view Switchboard() {
  <section class="switchboard" aria-label="The switchboard">
    <div class="news" role="status">
      <p class="headline" class.blackout={(play.seen?.blown else 0) > 0}>{headline()}</p>
      <p class="next-step">{next_step()}</p>
    </div>
    <Spares left={play.game.spares} budget={play.game.budget}/>
    <button
      class="primary lever"
      disabled={not play.game.can_try(play.switches)}
      on.click={play.try_switches()}
    >
      <Icon name={icons.zap}/>"Power on"
    </button>
  </section>
}

view Spares(left: Int, budget: Int) {
  <div class="spares" class.low={left <= 2}>
    <div class="tray">
      for at in 0..budget {
        <svg class="fuse" class.spent={at >= left} viewBox="0 0 12 32" aria-hidden="true">
          <rect class="glass" x="1.5" y="5" width="9" height="22"/>
          <path
            class="filament"
            d={if at < left { "M6 6v5l-2 3 4 4-2 3v5" } else { "M6 6v5l-2 2M8 20l-2 2v4" }}
          />
          <rect class="cap" width="12" height="7" rx="2"/>
          <rect class="cap" y="25" width="12" height="7" rx="2"/>
        </svg>
      }
    </div>
    <span class="spares-left">{left.with_noun("spare fuse", "spare fuses")}</span>
  </div>
}
