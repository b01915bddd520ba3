import ../helpers { all_stars, circus_of }

// The second evening of a troupe of stars, which has The Flying Dynasty on the bill, all on cue.
fn eve_of_the_dynasty() -> Circus {
  var circus = circus_of(all_stars, purse: 100)
  _ = circus.rehearse([0, 1, 2])
  circus.ready_the_cast()
  _ = circus.hold_show()
  circus.ready_the_cast()
  circus
}

test "three triples at once are played and paid once" {
  var circus = eve_of_the_dynasty()
  show = circus.hold_show()
  expect show.outcomes.map(outcome => outcome.act) == [:dynasty] and show.takings() == 10 + 500
  expect show.outcomes[0].players.map(player => Int(player.flea)).sorted() == [0, 1, 2]
}

test "the dynasty earns nothing if any one of the three is tired or spent, though all three go on" {
  (faller, drops) = (each(0..3), each(0, 4))
  var circus = eve_of_the_dynasty()
  circus.fleas[faller].set_energy(drops)
  show = circus.hold_show()
  players = show.outcomes[0].players
  expect players.size == 3
    and players.filter(it => not it.came_off()).map(it => it.flea) == [faller]
  expect show.takings() == 10 and circus.premiere_of(:dynasty) is none
}
