import ./helpers {
  all_stars, circus_of, engaged, ids_in_troupe, letter_for, springy, triple_turner, village_double,
  with_purse,
}
import ./rules/genes { Genome }

fn said(circus: Circus) -> Text { advise(circus, circus.cast()) }

fn rehearse_all(edit circus: Circus) { _ = circus.rehearse(ids_in_troupe(circus)) }

test "the ringmaster walks a new owner through a day" {
  var circus = circus_of([])
  expect said(circus).contains("Rehearse everyone")
  rehearse_all(edit circus)
  expect said(circus).starts_with("Pick two parents")
  for id in 0..2 { circus.set_parent(id, true) }
  expect said(circus).contains("hatch")
  circus.breed(0, 1)
  expect said(circus).contains("Try out the new ones")
  rehearse_all(edit circus)
  expect said(circus).contains("Ready the cast")
  circus.ready_the_cast()
  expect said(circus).starts_with("All set")
}

test "a triple that isn't landed doesn't score, and gets advice of its own" {
  var circus = circus_of([Genome { counts: [2, 0, 0, 2, 2, 2, 0, 0, 0, 2, 0, 0] }])
  rehearse_all(edit circus)
  expect circus.fleas[0].records[0].somersaults() == 3 and circus.score() == 0
  expect said(circus).starts_with("Pip turns three times but can't land it")
}

test "a flea that a commission keeps from The Triple isn't said to be unable to land it" {
  circus = engaged([triple_turner], 3, [letter_for(triple_turner, 3)])
  expect said(circus).starts_with("Pip can land the triple, but a commission comes first")
}

test "he warns of each commission on its last day, and not before" {
  three = [village_double, letter_for(triple_turner, 3), letter_for(triple_turner, 4)]
  expect warnings(engaged([], 6, three[..2])) == []
    and warnings(engaged([], 7, three[..2])).size == 2
  expect warnings(engaged([], 7, three[1..])) == [
    "Tonight is the last show for Mr. Birch's commission. Bring it off, or we lose the 20p deposit.",
  ]
}

test "the goal moves on from the triple to the dynasty" {
  var circus = circus_of(all_stars)
  rehearse_all(edit circus)
  expect said(circus).starts_with("Fritz has landed the triple") and circus.score() == 3
  for expected in ["One triple makes a star", "Three triples at once!"] {
    circus.ready_the_cast()
    _ = circus.hold_show()
    expect said(circus).starts_with(expected)
    expect ambition(circus).contains("three triples") == (circus.day == 2)
  }
}

test "the ringmaster doesn't ask for a cast to be readied that the purse can't feed" {
  var circus = circus_of([each(springy, triple_turner)], purse: 0)
  rehearse_all(edit circus)
  expect said(circus).ends_with("The purse won't feed the whole cast. Start the show, and hope.")
}

test "the ringmaster doesn't ask for eggs that there are no beds for" {
  var circus = circus_of([], purse: 200)
  for _ in 0..3 { circus.breed(0, 1) }
  _ = circus.hold_show()
  rehearse_all(edit circus)
  for id in 0..24 { circus.set_kept(id, true) }
  for id in 0..2 { circus.set_parent(id, true) }
  expect said(circus).ends_with("Ready the cast.")
}

type Few = Int where 0 <= it <= 12

test "whatever the ringmaster asks for can be done, and he says all's set only if it is" (
  rehearsals: Few,
  meals: List<Few>,
  purse: Few,
  kept: Few,
  picks: List<Few>,
  has_stars: Bool,
) {
  // The third morning, with every bed taken and just this much in the purse.
  var circus = circus_of(if has_stars { all_stars[..] } else { [springy][..] }, purse: 70)
  for _ in 0..2 { circus.breed(10, 11) }
  _ = circus.hold_show()
  circus.breed(10, 11)
  _ = circus.hold_show()
  for _ in 0..=rehearsals % 5 { rehearse_all(edit circus) }
  for id in meals { circus.feed(id) }
  circus = with_purse(circus, purse)
  for id in 0..12 + kept { circus.set_kept(id, true) }
  for id in picks { circus.set_parent(id, true) }

  advice = said(circus)
  var after = copy circus
  if advice.contains("hatch some") {
    expect after.breed(circus.parents[0], circus.parents[1]) succeeds
  } else if advice.contains("Ready the cast") {
    after.ready_the_cast()
    expect after != circus
  } else if advice.contains("All set") {
    expect after.hold_show().outcomes.all(outcome => outcome.came_off())
  } else if advice.contains("won't feed") {
    after.ready_the_cast()
    expect after == circus and circus.cast().any(part => not circus.is_on_cue(part))
  }
}
