// Leaving a market for a new one, and the question that's asked first.
import widgets/dialog
import ./damage_notice
import ./play

pub action deal_next() {
  skip if running

  if await may_leave() { _ = play.deal_market(play.market_number +% 1) }
}

pub action deal_linked(number: u32) {
  skip if running

  if await may_leave(reason: "The link is to {play.night.label}'s market {number}. ") {
    damage_notice.keep_up_through(() => play.deal_market(number))
  }
}

// There's only a question if something would be lost.
fn may_leave(reason: Str = "") -> Bool {
  if not play.game.is_under_way() { return true }
  await dialog.confirm(
    "Leave this market?",
    detail: "{reason}This market's notebook and drawing will be thrown away.",
    accept: "Leave it",
    is_destructive: true,
  )
}

// If another tab changes the game, the question is no longer about what would be thrown away.
task withdraw_question {
  restart on play.sitting

  deal_next.stop()
  deal_linked.stop()
}
