expect Lineup.of([7, 0, 2]).places() == [0, 2, 7]
expect Lineup.first(8).places().size == 8 and Lineup.first(0).is_empty()
expect Lineup.all(2).map(lineup => lineup.places()) == [[], [0], [1], [0, 1]]
expect Lineup.all(8).size == 256
