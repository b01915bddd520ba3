import ../helpers { all_stars, circus_of, springy }

// The second evening of a troupe of stars, which has The Flying Dynasty on the bill, all on cue.
fn eve_of_the_dynasty() -> Circus {
  var circus = circus_of(all_stars, purse: 100)
  _ = circus.rehearse([0, 1, 2])
  circus.ready_the_cast()
  _ = circus.hold_show()
  circus.ready_the_cast()
  circus
}

test "three triples at once are played and paid once" {
  var circus = eve_of_the_dynasty()
  show = circus.hold_show()
  expect show.outcomes.map(outcome => outcome.act) == [:dynasty] and show.takings() == 10 + 500
  expect show.outcomes[0].players.map(player => Int(player.flea)).sorted() == [0, 1, 2]
  expect circus.premiere_of(:dynasty).map(it => it.fleas.map(id => Int(id)).sorted()) == [0, 1, 2]
}

test "the dynasty earns nothing if any one of the three is tired or spent, though all three go on" {
  (faller, drops) = (each(0..3), each(0, 4))
  var circus = eve_of_the_dynasty()
  circus.fleas[faller].set_energy(drops)
  show = circus.hold_show()
  players = show.outcomes[0].players
  expect players.size == 3
    and players.filter(it => not it.came_off()).map(it => it.flea) == [faller]
  expect show.takings() == 10 and circus.premiere_of(:dynasty) is none
}

test "a show uses a drop and a night gives back two, but it isn't a rehearsal" {
  var circus = circus_of([springy])
  _ = circus.rehearse([0, 0, 0])
  circus.set_kept(0, true)
  before = circus.fleas[0]
  expect circus.hold_show().outcomes[0].players[0].jump?.energy == 2
  after = circus.fleas[0]
  expect after.energy == 3 and after.records == before.records and after.practice == 3
}

test "a cue is the nearest energy with a good record, and the cheaper of two that are as near" {
  var circus = circus_of([genes.Genome {}.with_copies(:tuck, 1)])
  part = Part { act: :parade, flea: 0 }
  for drops in [5, 3] {
    circus.fleas[0].set_energy(drops)
    expect part.act.stunt().is_met_by(circus.rehearse([0])[0].jump)
  }

  var cues = List<Int>()
  for drops in 0..=5 {
    circus.fleas[0].set_energy(drops)
    cues.push(circus.cue_for(part))
  }

  expect cues == [3, 3, 3, 3, 3, 5]
}

test "a kept flea and a stray are cast like any other" {
  var circus = circus_of([springy], purse: 90)
  circus.hire_stray([])
  circus.set_kept(0, true)
  for _ in 0..5 { _ = circus.rehearse([0, 12]) }
  expect circus.cast().map(part => Int(part.flea)).sorted() == [0, 12]
}
