import ../helpers { all_stars, circus_of, springy }

test "a show with nobody rehearsed takes only the gate, and starts a new day" {
  var circus = Circus(1)
  circus.breed(0, 1)
  expect circus.hold_show() == Show { day: 1, outcomes: [] }
  expect circus.day == 2 and circus.purse == 40 and circus.clutches_today == 0
  circus.breed(12, 13)
}

test "a flea that's cast from its record fails if it goes on tired" {
  var circus = circus_of([springy])
  _ = circus.rehearse([0])
  expect circus.cast() == [Part { booking: :act(:bell), flea: 0 }]
  show = circus.hold_show()
  expect not show.outcomes[0].came_off() and show.takings() == 10 and circus.premieres == []
}

test "a spent flea doesn't jump, and has two drops by the morning" {
  var circus = circus_of([springy])
  _ = circus.rehearse([0, 0, 0, 0, 0])
  show = circus.hold_show()
  expect show.outcomes[0].players[0].jump is none and show.takings() == 10
  expect circus.fleas[0].energy == 2
}

test "a flea on its cue brings the act off, for double pay the first time" {
  var circus = circus_of([springy])
  _ = circus.rehearse([0])
  circus.ready_the_cast()
  expect circus.purse == 39
  expect circus.hold_show().takings() == 10 + 40
  expect circus.hold_show().takings() == 10 + 20
  expect circus.premieres == [Premiere { act: :bell, day: 1, fleas: [0] }]
}

// The second evening of a troupe of stars, which has The Flying Dynasty on the bill, all on cue.
fn eve_of_the_dynasty() -> Circus {
  var circus = circus_of(all_stars, purse: 100)
  _ = circus.rehearse([0, 1, 2])
  circus.ready_the_cast()
  _ = circus.hold_show()
  circus.ready_the_cast()
  circus
}

test "three triples at once are played and paid once" {
  var circus = eve_of_the_dynasty()
  show = circus.hold_show()
  expect show.outcomes.map(outcome => outcome.booking) == [:act(:dynasty)]
    and show.takings() == 10 + 500
  expect show.outcomes[0].players.map(player => Int(player.flea)).sorted() == [0, 1, 2]
  expect circus.premiere_of(:dynasty).map(it => it.fleas.map(id => Int(id)).sorted()) == [0, 1, 2]
}

test "the dynasty earns nothing if any one of the three is tired or spent, though all three go on" {
  (faller, drops) = (each(0..3), each(0, 4))
  var circus = eve_of_the_dynasty()
  circus.fleas[faller].set_energy(drops)
  show = circus.hold_show()
  players = show.outcomes[0].players
  expect players.size == 3
    and players.filter(it => not it.came_off()).map(it => it.flea) == [faller]
  expect show.takings() == 10 and circus.premiere_of(:dynasty) is none
}

test "a show uses a drop and a night gives back two, but it isn't a rehearsal" {
  var circus = circus_of([springy])
  _ = circus.rehearse([0, 0, 0])
  circus.set_kept(0, true)
  before = circus.fleas[0]
  expect circus.hold_show().outcomes[0].players[0].jump?.energy == 2
  after = circus.fleas[0]
  expect after.energy == 3 and after.records == before.records and after.practice == 3
}
