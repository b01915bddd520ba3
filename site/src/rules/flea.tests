fn newborn(genome: Genome = Genome {}) -> Flea { Flea(0, genome, :founder, 1, 1) }

test "each rehearsal costs a drop and is written down, until the flea is spent" {
  var flea = newborn()
  for _ in 0..5 { expect flea.rehearse() is not none }
  expect flea.energy == 0 and flea.practice == 5
  expect flea.records.map(record => Int(record.energy)) == [5, 4, 3, 2, 1]
  expect flea.rehearse() is none and flea.practice == 5
}

test "a rehearsal replaces the record at its energy, and practice shows only in the poise" {
  var flea = newborn()
  first = flea.rehearse() else panic("it's fed")
  _ = flea.rehearse()
  flea.set_energy(5)
  _ = flea.rehearse()
  expect flea.records.size == 2
  expect flea.measurement() == Jump { ..first, poise: first.poise + 2 }
}

test "practice stops at its limit, and leaves the genes alone" (genome: Genome) {
  var flea = newborn(genome)
  for _ in 0..20 {
    flea.set_energy(5)
    _ = flea.rehearse()
  }

  expect flea.practice == 15 and flea.genome == genome
}

test "a performance is tiring, but isn't a rehearsal" {
  var flea = newborn()
  expect flea.perform() == leap(grow(Genome {}, 0), 5)
  expect flea.energy == 4 and flea.practice == 0 and flea.measurement() is none
}

test "a saved flea is read only if its records are jumps that its own body has made" {
  var flea = newborn()
  first = flea.rehearse() else panic("it's fed")
  saved = json.encode(flea)
  expect json.try_decode<Flea>(saved) == flea

  // With one point of practice, its poise could be one more than it was, but not two.
  forged = each(
    Jump { ..first, degrees: 1080 },
    Jump { ..first, energy: 4 },
    Jump { ..first, poise: first.poise + 2 },
    Jump { ..first, poise: first.poise - 1 },
  )
  expect json.try_decode<Flea>(saved.replace(json.encode(first), json.encode(forged))) is none
}
