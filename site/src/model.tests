// A plain model of the blackouts, which follows the tree itself. It shares no tracing, ordering or
// adding up with the rules.
import ./lineup { Lineup, Place }
import ./market { Market, Sighting }
import ./wiring { Outlet, Wiring }

// The stalls that an outlet keeps lit, and how many fuses blow at it or beyond it.
fn lit_by(market: Market, outlet: Outlet, lineup: Lineup) -> (List<Place>, Int) {
  var lit = lineup.places().filter(place => market.wiring.sockets[place] == outlet), blown = 0
  for name, cord in market.wiring.cords {
    if cord.source != outlet { continue }
    (lit_beyond, blown_beyond) = lit_by(market, name, lineup)
    lit.extend(lit_beyond)
    blown += blown_beyond
  }

  load = lit.sum(place => Int(market.stalls[place].draw))
  if load > market.wiring.rating(outlet) { ([], blown + 1) } else { (lit, blown) }
}

pub fn sighting(market: Market, lineup: Lineup) -> Sighting {
  (lit, blown) = lit_by(market, :generator, lineup)
  Sighting { dark: lineup.without(Lineup.of(lit)), blown }
}

// The number of cords in the longest chain beyond an outlet.
pub fn depth(tree: Wiring, outlet: Outlet = :generator) -> Int {
  var longest = 0
  for name, cord in tree.cords {
    if cord.source == outlet { longest = max(longest, 1 + depth(tree, outlet: name)) }
  }

  longest
}
