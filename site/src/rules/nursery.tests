import ./genes { Gene, Genome }
import ../helpers { circus_of, ids_in_troupe }

fn carrying(rarities: [Gene]) -> Genome {
  var genome = Genome {}
  for gene in rarities { genome = genome.with_copies(gene, 1) }
  genome
}

fn genomes(circus: Circus) -> List<Genome> { circus.fleas.map(flea => flea.genome) }

test "drilled and starved parents have the very same children as idle ones" (seed: u32) {
  var idle = Circus(seed), drilled = Circus(seed)
  for _ in 0..8 {
    drilled.feed(0)
    _ = drilled.rehearse(ids_in_troupe(drilled))
  }

  idle.breed(0, 1)
  drilled.breed(0, 1)
  expect drilled.fleas[12..] == idle.fleas[12..] and genomes(drilled) == genomes(idle)
}

test "each game has its own founders, and each child its own luck" {
  expect genomes(Circus(1)) != genomes(Circus(2))
  mixed = Genome { counts: [1; 12] }
  var children = List<Genome>()
  for seed in [u32(1), 2] {
    var circus = Circus { ..circus_of([mixed, mixed]), seed }
    circus.breed(0, 1)
    children.extend(genomes(circus)[12..])
  }

  expect Set.of(children).size == 8
}

test "clutches get dearer through the day, and then the nursery shuts" {
  var circus = rich()
  for purse in [990, 970, 920] {
    circus.breed(0, 1)
    expect circus.purse == purse
  }

  expect circus.breed(0, 1) fails Refusal.nursery_shut
  expect circus.fleas[23].origin == :child(0, 1) and circus.fleas[23].generation == 2
}

test "breeding takes two grown fleas and the money" {
  var circus = Circus(1)
  expect circus.breed(0, 0) fails Refusal.needs_two
  expect circus.breed(0, 12) fails Refusal.needs_two
  circus.breed(0, 1)
  expect circus.breed(0, 12) fails Refusal.too_young(12)
  circus.breed(0, 1)
  expect circus.breed(0, 1) fails Refusal.too_poor
}

test "a flea that hatched today can't be either parent, and is a generation above its younger one" {
  (first, second) = each((0, 12), (12, 0))
  var circus = circus_of([], purse: 99)
  circus.breed(0, 1)
  expect circus.breed(first, second) fails Refusal.too_young(12)
  _ = circus.hold_show()
  circus.breed(first, second)
  expect circus.fleas[16].generation == 3
}

test "a newcomer is kept if any one of its rare genes is in no kept flea" {
  var circus = circus_of([carrying([:amber]), carrying([:comet])])
  circus.set_kept(0, true)
  kept = [carrying([]), carrying([:amber]), carrying([:comet]), carrying([:amber, :comet])].map(
    genome => circus.newcomer(genome, :stray, 1).is_kept
  )
  expect kept == [false, false, true, true]
}

test "a stray brings back a rare gene that has retired" {
  var circus = circus_of([carrying([:amber]), carrying([:pillbug])], purse: 90)
  circus.fleas[0].is_retired = true
  circus.hire_stray()
  expect genes.rare_genes.map(gene => Int(circus.fleas[12].genome.copies(gene))) == [1, 0, 0, 0]
}

test "strays bring each rare gene in turn, are kept, and can breed at once" {
  var circus = rich()
  for _ in 0..4 { circus.hire_stray() }
  expect circus.fleas[12..].flat_map(flea => flea.genome.rarities()) == genes.rare_genes
  expect circus.purse == 640 and circus.fleas[12].is_kept
  circus.breed(12, 13)
}

test "a rare line is saved by keeping one flea, and doesn't fill the beds with kept ones" {
  amber = Genome {}.with_copies(:amber, 2)
  var circus = circus_of([amber, amber], purse: 1000)
  for _ in 0..10 {
    for _ in 0..3 { circus.breed(0, 1) }
    _ = circus.hold_show()
  }

  kept = circus.troupe().filter(flea => flea.is_kept)
  expect kept[0].id == 12 and kept.size <= genes.rare_genes.size
}
