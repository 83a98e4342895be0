// The search, against a model that tries every wiring, and against rivals planted at full size.
import random
import ./game { Trial }
import ./market { Market, Sighting }
import ./model
import ./stalls { Stall }
import ./trees { any_wiring }
import ./wiring { Outlet }

fn street_of(draws: [Int]) -> List<Stall> {
  draws.map(draw => Stall { trade: :noodles, draw: u8(draw), crowd: 1 })
}

// What a wiring does for each lineup, in the order of their bits.
fn sightings(stalls: [Stall], wiring: Wiring) -> List<Sighting> {
  market = Market { stalls, wiring }
  Lineup.all(stalls.size).map(lineup => model.sighting(market, lineup))
}

// Every tree of just this many cords, even empty ones, with every rating up to one that can't blow.
fn every_wiring(stalls: [Stall], cords: Int) -> List<Wiring> {
  var trees: List<Wiring> = [Wiring(stalls.size, 1)]
  for count in 1..=cords {
    trees = vary(
      trees,
      _ => count,
      (edit tree, source) => {
        tree.add_cord(Outlet.all[count], 1)
        tree.plug_in(:cord(Outlet.all[count]), Outlet.all[source])
      },
    )
  }

  for place in 0..stalls.size {
    trees =
      vary(trees, _ => cords + 1, (edit tree, at) => tree.plug_in(:stall(place), Outlet.all[at]))
  }

  for outlet in Outlet.all[..cords + 1] {
    trees = vary(
      trees,
      tree => total_draw(stalls, tree.stalls_on(outlet)).clamp(1, max_rating),
      (edit tree, amps) => tree.set_rating(outlet, amps + 1),
    )
  }

  trees
}

fn vary(trees: [Wiring], ways: fn(Wiring) -> Int, change: fn(edit Wiring, Int)) -> List<Wiring> {
  trees.flat_map(tree => List.filled_by(ways(tree), way => {
    var varied = copy tree
    change(edit varied, way)
    varied
  }))
}

fn notebook(seen: [Sighting], lineups: [Lineup]) -> List<Trial> {
  lineups.map(lineup => Trial { lineup, seen: seen[lineup.bits], is_tip: false })
}

// Returns the lineup that's found, once the model agrees that its wiring is a rival.
fn searched(evidence: Evidence, drawing: Wiring, lineups: [Lineup]) -> Lineup? {
  found = find_rival(evidence, drawing, lineups)
  expect (find_rival(evidence, drawing, lineups, takes_any: true) is none) == (found is none)

  rival = try found
  seen = sightings(evidence.stalls, rival.wiring)
  expect rival.wiring.cords.size <= evidence.cords
  expect evidence.trials.all(trial => seen[trial.lineup.bits] == trial.seen)
  expect seen[rival.lineup.bits].dark != sightings(evidence.stalls, drawing)[rival.lineup.bits].dark
  rival.lineup
}

test "on a small street, it finds the same lineup as trying every wiring does" {
  set_time_limit(120s)
  (draws, cords) = each(
    ("2 6 3 4", 1),
    ("1 2 2 4", 2),
    ("1 1 1 1 2", 2),
    ("1 1 1 2", 3),
    ("1 1 2", 4),
    ("40 59 60", 1),
  )
  stalls = street_of(draws.words().list().filter_map(word => word.to_int()))
  var all = Set<List<Sighting>>()
  for wiring in every_wiring(stalls, cords) { all.add(sightings(stalls, wiring)) }

  var rng = random.new(cords), proved = 0
  for _ in 0..300 {
    real = any_wiring(stalls, cords, edit rng)
    drawing = if rng.below(4) > 0 { real } else { any_wiring(stalls, rng.below(5), edit rng) }
    var lineups = Lineup.all(stalls.size)
    trials = notebook(sightings(stalls, real), rng.sample(lineups, rng.below(lineups.size + 1)))
    rng.shuffle(edit lineups)

    drawn = sightings(stalls, drawing)
    var in_doubt = Set<Lineup>()
    for seen in all {
      if not trials.all(trial => seen[trial.lineup.bits] == trial.seen) { continue }
      for lineup in lineups {
        if seen[lineup.bits].dark != drawn[lineup.bits].dark { in_doubt.add(lineup) }
      }
    }

    found = searched(Evidence { stalls, cords, trials }, drawing, lineups)
    expect found == lineups.first_where(lineup => in_doubt.has(lineup))
    if found is none { proved += 1 }
  }

  expect 20 <= proved <= 280
}

test "on eight stalls and four cords, it never misses a wiring that's one change from the drawing" {
  set_time_limit(120s)
  var rng = random.new(each(0..150))
  stalls = street_of(List.filled_by(8, _ => rng.between(1, 9)))
  planted = any_wiring(stalls, 4, edit rng)
  var drawing = copy planted
  outlet = Outlet.all[rng.below(5)]
  match rng.below(3) {
    0 => drawing.plug_in(:stall(rng.below(8)), outlet)
    1 => drawing.remove_cord(outlet)
    else => drawing.set_rating(outlet, max(1, drawing.rating(outlet) + rng.between(-2, 2)))
  }

  // The notebook has only lineups that don't tell the two apart, and it may have all of those.
  (seen, drawn) = (sightings(stalls, planted), sightings(stalls, drawing))
  alike = Lineup.all(8).filter(lineup => seen[lineup.bits].dark == drawn[lineup.bits].dark)
  tried = rng.sample(alike, min(alike.size, [5, 20, 60, 256][rng.below(4)]))
  evidence = Evidence { stalls, cords: 4, trials: notebook(seen, tried) }

  var lineups = Lineup.all(8)
  rng.shuffle(edit lineups)
  found = searched(evidence, drawing, lineups)
  if alike.size == 256 { return }
  expect lineups.first_where(lineup => lineup == found or not alike.has(lineup)) == found
}

test "a rival can need two cords that have never blown" {
  stalls = street_of([5, 5, 1, 4, 1])
  var drawing = Wiring(5, 6)
  drawing.add_cord(:a, 4)
  for place in [0, 2] { drawing.plug_in(:stall(place), :a) }
  tried = [14, 26, 12, 8, 13, 27].map(bits => Lineup { bits: u8(bits) })
  trials = notebook(sightings(stalls, drawing), tried)
  all_on = Lineup.first(5)
  expect searched(Evidence { stalls, cords: 2, trials }, drawing, [all_on]) is none
  expect searched(Evidence { stalls, cords: 3, trials }, drawing, [all_on]) == all_on
}
