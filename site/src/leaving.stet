// Leaving a market for a new one, and the question that's asked first.
import widgets/dialog
import ./play

pub action ask_and_deal() {
  skip if running

  if play.game.is_under_way() {
    detail = "This market's notebook and drawing will be thrown away."
    if not await dialog.confirm(
      "Leave this market?",
      detail: detail,
      accept: "Leave it",
      is_destructive: true,
    ) {
      return
    }
  }

  play.deal_again()
}

// If another tab changes the game, the question is no longer about what would be thrown away.
task withdraw_question {
  restart on play.sitting

  ask_and_deal.stop()
}
