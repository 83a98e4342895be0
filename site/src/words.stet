// Sentences about lineups and blackouts.
import ./lineup { Lineup }
import ./market { Sighting }
import ./stalls { Stall, total_draw }

pub fn names(stalls: [Stall], lineup: Lineup) -> Text {
  series(lineup.places().map(place => "{stalls[place].trade.label}"))
}

pub fn series(labels: [Text]) -> Text {
  last = labels.last() else return "nothing"
  if labels.size == 1 { last } else { "{labels[..labels.size - 1].join(", ")} and {last}" }
}

pub fn what_happened(stalls: [Stall], lineup: Lineup, seen: Sighting) -> Text {
  load = total_draw(stalls, lineup)
  if seen.blown == 0 { return "Everything held at {load} A." }
  victims = if seen.dark == lineup { "Everything" } else { names(stalls, seen.dark) }
  "{victims} went dark, and {seen.blown.with_noun("fuse", "fuses")} blew."
}
