// Following the link that the page was opened with, and copying a market's link.
import browser
import router
import widgets/dialog { Dialog }
import widgets/toasts
import ./copier { Copier }
import ./leaving
import ./links { Link, read_link }
import ./own_address { plain_address }
import ./play

task follow_link {
  if own_address.is_moving_on { return }
  request = read_link(router.query("night"), router.query("market"))
  if request is :nothing { return }

  // A reload mustn't follow the link again, since the player may have dealt on from it.
  window.history.replace_state(window.history.state, "", plain_address())
  :market(link) = request else {
    toasts.show("That link names no market.", kind: :warning, duration: 0s)
    return
  }

  play.go_to(link.night)
  if link.number == play.market_number { return }

  // A change of night withdraws any question, so this one has to come after it.
  await next_draw()
  leaving.deal_linked(link.number)
}

// The link that the browser wouldn't copy.
var uncopied: Text? = none

pub action copy_link() {
  restart if running

  address = Link { night: play.night, number: play.market_number }.address(plain_address())
  if await Copier.write(address) is :copied {
    toasts.show("Link copied.", kind: :success)
  } else {
    @uncopied = address
  }
}

pub view UncopiedLink() {
  if @uncopied is some(address) {
    <Dialog aria-label="Link to this market" on.close={@uncopied = none}>
      <h2>"Link to this market"</h2>
      <label>
        "Your browser wouldn't copy it, so copy it from here."
        <textarea readonly autofocus value={address} on.mount={element.select()}></textarea>
      </label>
      <footer><button class="primary" on.click={@uncopied = none}>"Done"</button></footer>
    </Dialog>
  }
}
