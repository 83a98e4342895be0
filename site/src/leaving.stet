// Leaving a market for a new one, and the question that's asked first.
import widgets/dialog
import ./play

pub fn deal_next() { ask_and_deal(play.market_number +% 1) }

pub action ask_and_deal(number: u32, is_link: Bool = false) {
  skip if running

  if play.game.is_under_way() {
    reason = if is_link { "The link is to {play.night.label}'s market {number}. " } else { "" }
    detail = "{reason}This market's notebook and drawing will be thrown away."
    if not await dialog.confirm(
      "Leave this market?",
      detail: detail,
      accept: "Leave it",
      is_destructive: true,
    ) {
      return
    }
  }

  play.deal_market(number, is_link)
}

// If another tab changes the game, the question is no longer about what would be thrown away.
task withdraw_question {
  restart on play.sitting

  ask_and_deal.stop()
}
