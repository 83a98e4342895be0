// Following the link that the page was opened with.
import browser
import router
import widgets/toasts
import ./leaving
import ./links { Link, read_link }
import ./play

fn plain_address() -> Text { window.origin + window.location.pathname }

task follow_link {
  request = read_link(router.query("night"), router.query("market"))
  if request is :nothing { return }

  // A reload mustn't follow the link again, since the player may have dealt on from it.
  window.history.replace_state(window.history.state, "", plain_address())
  :market(link) = request else {
    toasts.show("That link names no market.", kind: :warning, duration: 0s)
    return
  }

  play.go_to(link.night)
  if link.number == play.market_number { return }

  // A change of night withdraws any question, so this one has to come after it.
  await next_draw()
  leaving.ask_and_deal(link.number, is_link: true)
}
