import ../helpers { village_double }

test "a letter takes just its own somersaults, both ends of its bands, and a stuck landing" {
  stunt = village_double.stunt()
  good = Jump { energy: 5, height: 150, distance: 200, degrees: 720, poise: 40 }
  expect [720, 760, 719, 761, 1080].map(degrees => stunt.is_met_by(Jump { ..good, degrees }))
    == [true, true, false, false, false]
  expect [120, 119, 151].map(height => stunt.is_met_by(Jump { ..good, height }))
    == [true, false, false]
  expect [260, 199, 261].map(distance => stunt.is_met_by(Jump { ..good, distance }))
    == [true, false, false]
}

test "renown sets the terms" {
  terms = [0, 1, 2, 4, 5, 99].map(renown => {
    it = rank_at(renown)
    "{it.title} {it.players} {it.height_band} {it.length_band} {it.deposit} {it.fee}"
  })

  (village, town, court) = ("Village 1 3 6 20 80", "Town 2 3 6 150 300", "Court 3 2 4 1000 2000")
  expect terms == [village, village, town, town, court, court]
}

test "letters whose bands touch aren't apart" {
  expect not are_apart(village_double, Letter { ..village_double, height: 15, distance: 14 })
  expect are_apart(village_double, Letter { ..village_double, height: 16 })
  expect are_apart(village_double, Letter { ..village_double, distance: 13 })
}

fn morning(luck: Int, genes: [Gene], rank: Rank = :village) -> Morning {
  Morning { day: 3, luck, rank, genes, records: [], busy: [] }
}

const common: List<Gene> = Gene.all.filter(gene => not gene.is_rare)

// Every jump of every untrained flea that has only these genes.
fn all_jumps(genes: [Gene]) -> List<Jump> {
  var genomes: List<Genome> = [Genome {}]
  for gene in genes {
    genomes = genomes.flat_map(it => [0, 1, 2].map(copies => it.with_copies(gene, copies)))
  }

  genomes.flat_map(genome => [1, 2, 3, 4, 5].map(energy => leap(grow(genome, 0), energy)))
}

test "three patrons order three stunts that can be done, and no jump does two" (
  luck: u32,
  rank: Rank,
) {
  letters = morning(luck, common, rank: rank).letters()
  (jumps, stunts) = (all_jumps(common), letters.map(letter => letter.stunt()))
  expect Set.of(letters.map(letter => letter.patron)).size == 3
  expect stunts.all(stunt => jumps.any(jump => stunt.is_met_by(jump)))
  expect jumps.all(jump => stunts.count(stunt => stunt.is_met_by(jump)) <= 1)
}

test "fewer letters come only if every other would be passed already, or overlap one that came" (
  luck: u32,
  undone: List<u8>,
) {
  genes = [Gene.coil, :brawn, :tuck]
  jumps = all_jumps(genes).filter(jump => jump.somersaults() > 0 and jump.landing() == :stuck)

  // The troupe has made all of these jumps, apart from those near a few of them.
  gaps = undone.map(n => jumps[n % jumps.size])
  records = jumps.filter(jump => gaps.all(gap => (gap.height - jump.height).abs() > 8))
  letters = Morning { ..morning(luck, genes), records }.letters()
  expect letters.all(letter => not records.any(jump => letter.stunt().is_met_by(jump)))
  if letters.size == 3 { return }
  for height in 0..25 {
    for distance in 0..50 {
      other = Letter { ..village_double, somersaults: 1, height, distance }
      if not jumps.any(jump => other.stunt().is_met_by(jump)) { continue }
      expect records.any(jump => other.stunt().is_met_by(jump))
        or letters.any(letter => not are_apart(letter, other))
    }
  }
}

test "no letter comes if the troupe has done all that could be ordered" {
  genes = [Gene.coil, :brawn, :tuck]
  expect morning(1, genes).letters().size > 0
  expect Morning { ..morning(1, genes), records: all_jumps(genes) }.letters() == []
}

fn somersaults_ordered(genes: [Gene]) -> List<Int> {
  letters = List.filled_by(30, luck => morning(luck, genes).letters()).flat_map(it => it)
  [1, 2, 3].filter(number => letters.count(letter => letter.somersaults == number) >= 10)
}

test "patrons often order doubles, and triples once rare genes allow" {
  expect somersaults_ordered(common) == [1, 2] and somersaults_ordered(Gene.all) == [1, 2, 3]
}

test "a patron who has a commission running doesn't write" (luck: u32) {
  first = morning(luck, common)
  busy = first.letters()[..2].map(letter => letter.patron)
  letters = Morning { ..first, busy }.letters()
  expect letters.size == 3 and letters.all(letter => not busy.has(letter.patron))
}
