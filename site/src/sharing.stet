// Following the link that the page was opened with, and copying a market's link.
import browser
import router
import widgets/dialog { Dialog }
import widgets/toasts
import ./copier { Copier }
import ./leaving
import ./links { Link, read_link }
import ./play

fn plain_address() -> Text { window.origin + window.location.pathname }

// The router can't start at an address that has a name or a password, so the page goes on to the
// one without them. This can't be a task, since only a var's first value comes before the router.
var is_moving_on = leave_password_behind()

fn leave_password_behind() -> Bool {
  // The document's address is the only one that shows them.
  if document.url.split('/').list().get(2)?.has('@') != true { return false }
  address = plain_address() + window.location.search + window.location.hash
  window.location.replace(safe_href(address.replace(`\`, "%5C")) else return false)
  true
}

task follow_link {
  if @is_moving_on { return }
  request = read_link(router.query("night"), router.query("market"))
  if request is :nothing { return }

  // A reload mustn't follow the link again, since the player may have dealt on from it.
  window.history.replace_state(window.history.state, "", plain_address())
  :market(link) = request else {
    toasts.show("That link names no market.", kind: :warning, duration: 0s)
    return
  }

  play.go_to(link.night)
  if link.number == play.market_number { return }

  // A change of night withdraws any question, so this one has to come after it.
  await next_draw()
  leaving.deal_linked(link.number)
}

// The link that the browser wouldn't copy.
var uncopied: Text? = none

pub action copy_link() {
  restart if running

  address = Link { night: play.night, number: play.market_number }.address(plain_address())
  if await Copier.write(address) is :copied {
    toasts.show("Link copied.", kind: :success)
  } else {
    @uncopied = address
  }
}

pub view UncopiedLink() {
  if @uncopied is some(address) {
    <Dialog aria-label="Link to this market" on.close={@uncopied = none}>
      <h2>"Link to this market"</h2>
      <label>
        "Your browser wouldn't copy it, so copy it from here."
        <textarea readonly autofocus value={address} on.mount={element.select()}></textarea>
      </label>
      <footer><button class="primary" on.click={@uncopied = none}>"Done"</button></footer>
    </Dialog>
  }
}
