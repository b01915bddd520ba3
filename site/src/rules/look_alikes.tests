import ./genes { Gene, Genome }
import ../helpers {
  Drops, circus_of, ids_in_troupe, letter_for, low_spinner, springy, triple_turner, with_patrons,
}

fn clear_out(edit circus: Circus) { circus.retire_look_alikes(circus.spare_leavers()) }

expect Act.all.all(act => act.players <= enough_of_a_kind)
expect letters.Rank.all.all(rank => rank.players <= enough_of_a_kind)

test "of twelve that are alike and unrehearsed, the three oldest stay, and it costs nothing" {
  var circus = circus_of([], purse: 0)
  expect circus.spare_leavers() == [3, 4, 5, 6, 7, 8, 9, 10, 11]
  clear_out(edit circus)
  expect ids_in_troupe(circus) == [0, 1, 2] and circus.fleas.size == 12 and circus.purse == 0
  expect circus.spare_leavers() == []
}

test "a look-alike with a part tonight isn't spare" {
  var circus = circus_of([])
  _ = circus.rehearse(ids_in_troupe(circus))
  cast = circus.cast()
  expect cast.map(part => part.flea) == [11, 10, 9]
  clear_out(edit circus)
  expect ids_in_troupe(circus) == [0, 1, 2, 9, 10, 11] and circus.cast() == cast
}

test "practice ranks above age" {
  var circus = circus_of([])
  _ = circus.rehearse([11, 11, 10])
  clear_out(edit circus)
  expect ids_in_troupe(circus) == [0, 10, 11]
}

test "one copy more makes another kind, and the retired are nobody's look-alikes" {
  coil = Genome {}.with_copies(:coil, 1)
  others = Gene.all[1..9].map(gene => Genome {}.with_copies(gene, 1))
  var circus = circus_of([coil, coil, coil, coil.with_copies(:coil, 2)] + others)
  expect circus.spare_leavers() == []

  // These five have more practice, so they would outrank the three if they counted.
  for id in 12..17 {
    var elder = Flea(id, coil, :stray, 1, 1)
    _ = elder.rehearse()
    elder.is_retired = true
    circus.fleas.push(elder)
  }

  expect circus.spare_leavers() == []
}

test "only those that were named and are still spare retire" {
  var circus = circus_of([])
  named = circus.spare_leavers()
  _ = circus.rehearse([11])
  circus.retire_look_alikes(named)
  expect ids_in_troupe(circus) == [0, 1, 2, 11] and circus.spare_leavers() == [2]
}

test "a spare flea that's kept or picked stays, even if it was named, and keeps its rank" {
  var circus = circus_of([])
  named = circus.spare_leavers()
  for id in [0, 5] { circus.set_kept(id, true) }
  circus.set_parent(7, true)
  expect circus.spare_leavers() == [3, 4, 6, 8, 9, 10, 11]
  circus.retire_look_alikes(named)
  expect ids_in_troupe(circus) == [0, 1, 2, 5, 7] and circus.parents == [7]
}

// Lines up each kind, best first, and takes all but the first three.
fn spare_by_hand(circus: Circus) -> List<FleaId> {
  var kinds = Map<Genome, List<Flea>>(), spare = List<FleaId>()
  for flea in circus.fleas {
    if not flea.is_retired { kinds.get_or_insert(flea.genome, []).push(flea) }
  }

  players = circus.cast().map(part => part.flea)
  for _, kind in kinds {
    for place, flea in kind.sorted_by(it => -it.practice) {
      if place >= 3 and not players.has(flea.id) { spare.push(flea.id) }
    }
  }

  spare.sorted()
}

type Kind = plain | springy | spinner | star

table genome_of(kind: Kind) -> Genome {
  :plain   => Genome {}
  :springy => springy
  :spinner => low_spinner
  :star    => triple_turner
}

type Berth = Int where 0 <= it < 24

test "the same fleas go as by a plain ranking, and the bill and all else stay as they were" (
  troupe: [(Kind, Drops); 24],
  gone: Berth?,
  kept: Berth?,
  picked: Berth?,
  unnamed: Berth?,
  commissioned: (letters.Rank?, letters.Rank?),
) {
  signed = [
    commissioned.0.map(rank => letter_for(low_spinner, 3, rank: rank)),
    commissioned.1.map(rank => letter_for(triple_turner, 3, rank: rank, patron: "Miss Cherry")),
  ]
  var circus = Circus {
    ..with_patrons(circus_of([]), 3, commissions: signed.filter_map(it => it)),
    fleas: List.filled_by(24, id => Flea(id, genome_of(troupe[id].0), :founder, 1, 1)),
  }

  for id, (_, jumps) in troupe { _ = circus.rehearse(List.filled(jumps, FleaId(id))) }
  if gone is some(id) { circus.fleas[id].is_retired = true }
  if kept is some(id) { circus.set_kept(id, true) }
  if picked is some(id) { circus.set_parent(id, true) }

  leavers = spare_by_hand(circus).filter(id => kept != id and picked != id)
  expect circus.spare_leavers() == leavers

  var expected = copy circus
  for id in leavers {
    if unnamed != id { expected.fleas[id].is_retired = true }
  }

  cast = circus.cast()
  circus.retire_look_alikes(ids_in_troupe(circus).filter(id => unnamed != id))
  expect circus == expected and circus.cast() == cast
}

test "a line that breeds true can be cleared out every day, and the game goes on and still saves" {
  var circus = circus_of([], purse: 1000)
  for _ in 0..10 {
    parents = ids_in_troupe(circus)
    for _ in 0..3 { circus.breed(parents[0], parents[1]) }
    _ = circus.rehearse(ids_in_troupe(circus))
    (cast, size) = (circus.cast(), circus.troupe().size)
    clear_out(edit circus)
    expect circus.cast() == cast and 3 <= circus.troupe().size < size
    expect json.try_decode<Circus>(json.encode(circus)) == circus
    circus.ready_the_cast()
    expect circus.hold_show().outcomes.all(outcome => outcome.came_off())
  }
}
