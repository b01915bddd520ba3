fn everyone(circus: Circus) -> List<FleaId> { circus.troupe().map(flea => flea.id) }

fn energies(circus: Circus) -> List<Int> { circus.troupe().map(flea => Int(flea.energy)) }

fn genomes(circus: Circus) -> List<genes.Genome> { circus.fleas.map(flea => flea.genome) }

fn rich(seed: u32 = 1) -> Circus { Circus { ..Circus(seed), purse: 1000 } }

test "a rehearsal leaves out the spent, and anyone who isn't there" {
  var circus = Circus(1)
  for _ in 0..5 { _ = circus.rehearse([3]) }
  expect circus.rehearse([2, 3, 99]).map(attempt => attempt.flea) == [2]
}

test "a feast costs a penny a drop" {
  var circus = Circus(1)
  _ = circus.rehearse([0, 0, 0, 1])
  expect circus.feast_price() == 4
  circus.feast()
  expect circus.purse == 36 and energies(circus) == List.filled(12, 5)
  expect not circus.feed(0)
}

test "a short purse feeds the hungriest first" {
  var circus = Circus { ..Circus(1), purse: 3 }
  _ = circus.rehearse([0, 1, 1, 1, 1, 2, 2, 2])
  circus.feast()
  expect circus.purse == 0 and energies(circus)[..4] == [4, 3, 3, 5]
}

test "drilled and starved parents have the very same children as idle ones" (seed: u32) {
  var idle = Circus(seed), drilled = Circus(seed)
  for _ in 0..8 {
    drilled.feed(0)
    _ = drilled.rehearse(everyone(drilled))
  }

  idle.breed(0, 1)
  drilled.breed(0, 1)
  expect drilled.fleas[12..] == idle.fleas[12..] and genomes(drilled) == genomes(idle)
}

test "clutches get dearer through the day, and then the nursery shuts" {
  var circus = rich()
  for purse in [990, 970, 920] {
    circus.breed(0, 1)
    expect circus.purse == purse
  }

  expect circus.breed(0, 1) fails Refusal.nursery_shut
  expect circus.fleas[23].origin == :child(0, 1) and circus.fleas[23].generation == 2
}

test "breeding takes two grown fleas and the money" {
  var circus = Circus(1)
  expect circus.breed(0, 0) fails Refusal.needs_two
  expect circus.breed(0, 12) fails Refusal.needs_two
  circus.breed(0, 1)
  expect circus.breed(0, 12) fails Refusal.too_young(12)
  circus.breed(0, 1)
  expect circus.breed(0, 1) fails Refusal.too_poor
}

fn full_house() -> Circus {
  var circus = rich()
  for _ in 0..3 { circus.breed(0, 1) }
  Circus { ..circus, day: 2, clutches_today: 0 }
}

test "the oldest make room, but not the parents or the kept" {
  var circus = full_house()
  circus.set_kept(1, true)
  expect circus.clutch_terms(0, 3) == Terms { price: 10, leavers: [2, 4, 5, 6] }
  circus.breed(0, 3)
  expect everyone(circus)[..4] == [0, 1, 3, 7] and circus.troupe().size == 24
  expect circus.breed(0, 2) fails Refusal.needs_two
  expect not circus.feed(2) and circus.rehearse([2]) == []
}

test "there's no room if too many are kept" {
  var circus = full_house()
  for id in 0..24 { circus.set_kept(id, id > 4) }
  expect circus.breed(0, 1) fails Refusal.no_room
}

test "strays bring each rare gene in turn, are kept, and can breed at once" {
  var circus = rich()
  for _ in 0..4 { circus.hire_stray() }
  expect circus.fleas[12..].flat_map(flea => flea.genome.rarities()) == genes.rare_genes
  expect circus.purse == 640 and circus.fleas[12].is_kept
  circus.breed(12, 13)
}
