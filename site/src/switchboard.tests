import test_tabs { BrowserTab, css }
import ./player { choose_night, open_muted, pick, try_out }

with test_tabs

fn hint_and_spares(tab: BrowserTab) -> List<Text> { tab.texts(css(".next-step, .spares-left")) }

test "the line under the headline says what one blown fuse shows, what two do, and what's free" {
  tab = open_muted()
  choose_night(tab, :tuesday)
  try_out(tab, ["Popcorn", "Grill"])
  expect hint_and_spares(tab)
    == ["The dark stalls all draw through the fuse that blew.", "9 spare fuses"]
  try_out(tab, ["Arcade", "Karaoke", "Boba", "Popcorn", "Grill"])
  expect hint_and_spares(tab)
    == ["Each dark stall draws through a fuse that blew. But which?", "7 spare fuses"]
  pick(tab, ["Popcorn"])
  expect hint_and_spares(tab)
    == ["A lineup that holds is free. Each fuse that blows takes a spare.", "7 spare fuses"]
}
