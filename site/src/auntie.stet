// Auntie has had a stall here for thirty years, and remembers every blackout.
import ./game { Advice, tip_price }
import ./play
import ./sketch
import ./words

fn speech(advice: Advice) -> Text {
  match advice {
    :looks_right => "Your drawing has every blackout right. Keep your fuses, dear."
    :reread(lineup) => "Read your own notebook! Your drawing is wrong about {words.names(play.stalls, lineup)}. No charge."
    :remembers(lineup) => "Your drawing is wrong about {words.names(play.stalls, lineup)}. I've put what really happens in your notebook."
  }
}

pub view Auntie() {
  var advice: Advice? = none

  // What she says is only true of the drawing that she saw.
  task forget {
    restart on sketch.drawing

    @advice = none
  }

  <section class="auntie" aria-label="Auntie">
    <Portrait/>
    <p class="speech" role="status">
      if @advice is some(advice) {
        <q>{speech(advice)}</q>
      } else {
        "Stuck? For {tip_price} spares, Auntie finds a lineup that your drawing gets wrong."
      }
    </p>
    <button
      class="small"
      aria-label="Ask Auntie"
      disabled={not play.game.can_afford_tip()}
      on.click={@advice = play.ask_auntie()}
    >
      "Ask"
    </button>
  </section>
}

view Portrait() {
  <svg viewBox="0 0 48 48" aria-hidden="true">
    <circle cx="24" cy="9" r="6" fill="#cfcadb"/>
    <ellipse cx="24" cy="50" rx="18" ry="14" fill="#d9534f"/>
    <circle cx="24" cy="25" r="13" fill="#e8b98f"/>
    <path d="M10 25a14 14 0 0 1 28 0q-9-2-14-9-5 7-14 9z" fill="#e6e2ef"/>
    <g fill="none" stroke="#4a2418" stroke-width="1.2" stroke-linecap="round">
      <circle cx="19" cy="26" r="3.8"/>
      <circle cx="29" cy="26" r="3.8"/>
      <path d="M23 26h2M18 26h2M28 26h2M21 33q3 2.5 6 0"/>
    </g>
  </svg>
}
