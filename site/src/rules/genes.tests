test "every gene changes at least two things, and every common one has a price" {
  for gene in Gene.all {
    // Weight is the one trait of which less is better.
    gains = [gene.spring, gene.legs, gene.curl, gene.balance, -gene.weight]
    expect gains.count(gain => gain != 0) >= 2
    expect gene.is_rare or gains.any(gain => gain < 0)
  }

  expect rare_genes == Gene.all.filter(gene => gene.is_rare)
}

test "two carriers have children with none, one and two copies, in the ratio 1 : 2 : 1" {
  carrier = Genome {}.with_copies(:coil, 1)
  var tally = [0; 3]
  for luck in 0..4000 { tally[cross(carrier, carrier, luck).copies(:coil)] += 1 }
  expect 900 < tally[0] < 1100 and 1900 < tally[1] < 2100 and 900 < tally[2] < 1100
}

test "about one child in sixteen is rare, and every rare gene turns up" {
  children = List.filled_by(3200, luck => conceive(Genome {}, Genome {}, luck))
  expect 160 < children.count(child => not child.is_ordinary()) < 240
  for gene in rare_genes { expect children.any(child => child.rarities() == [gene]) }
}

test "ordinary fleas differ, and have every common gene among them" {
  strangers = List.filled_by(12, luck => ordinary(luck))
  expect Set.of(strangers).size == 12
  for gene in Gene.all {
    expect strangers.any(genome => genome.copies(gene) > 0) == not gene.is_rare
  }
}

// How many of 1,000 children get both of these genes from one parent, which has a copy of each.
fn heirs_of(one: Gene, other: Gene, is_first: Bool) -> Int {
  carrier = Genome {}.with_copies(one, 1).with_copies(other, 1)
  (first, second) = if is_first { (carrier, Genome {}) } else { (Genome {}, carrier) }
  children = List.filled_by(1000, luck => cross(first, second, luck))
  children.count(child => child.copies(one) == 1 and child.copies(other) == 1)
}

test "each gene comes from either parent half the time, whether or not another one does" {
  is_first = each(true, false)
  for i, gene in Gene.all {
    expect 440 < heirs_of(gene, gene, is_first) < 560
    expect 200 < heirs_of(gene, Gene.all[(i + 1) % 12], is_first) < 300
  }
}
