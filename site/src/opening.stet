// The button that ends the night, and the question that it asks first.
import icons { Icon }
import widgets/dialog
import ./checker
import ./play
import ./sketch
import ./words

// This only warns of what the player could have seen for themselves.
fn last_word() -> Text {
  var text = "You'll open with {words.names(play.stalls, play.switches)}."
  text.add(match play.prospect {
    :brings(visitors) => " This lineup brings {visitors} visitors."
    :blows => " Your notebook says that this lineup blows a fuse!"
    :would_bring(visitors) => " This lineup would bring {visitors} visitors if it holds."
  })

  if play.prospect is not :blows and not play.predicted.is_empty() {
    text.add(" Your drawing says that this lineup blows a fuse!")
  }

  misfits = play.fits.size - play.fitting
  if misfits > 0 {
    text.add(" Your drawing doesn't fit {misfits} of your trials.")
  }

  text + " This ends the night, and the real cords are dug up."
}

action ask_and_open() {
  skip if running

  sketch.let_go()

  // An answer that came now would change the lineup behind the question.
  checker.drop_pending()
  if await dialog.confirm(
    "Open the market?",
    detail: last_word(),
    accept: "Open up",
    decline: "Not yet",
  ) {
    play.open_market()
    Window.focus("results")
    Window.scroll("html", 0, 0)
  }
}

// If another tab changes the game, the question no longer says what would be opened.
task withdraw_question {
  restart on play.sitting

  ask_and_open.stop()
}

pub view Opening() {
  <section class="opening" aria-label="Opening time">
    <p class="lineup">
      if play.switches.is_empty() {
        "Switch on your busiest lineup to open."
      } else {
        match play.prospect {
          :brings(visitors) => { "This lineup brings " <b>"{visitors} visitors"</b> }
          :blows => { "This lineup " <b class="blackout">"blows a fuse"</b> }
          :would_bring(visitors) => {
            "This lineup would bring " <b>"{visitors} visitors"</b> " if it holds"
          }
        }
      }
    </p>
    <button disabled={play.switches.is_empty()} on.click={ask_and_open()}>
      <Icon name={icons.store}/>"Open the market"
    </button>
  </section>
}
