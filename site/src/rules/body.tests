test "each copy of a gene adds its row, and practice adds only balance" {
  genome = Genome {}.with_copies(:coil, 2).with_copies(:stilt, 1).with_copies(:wisp, 1)
  expect grow(genome, 0) == Body { spring: 106, legs: 108, curl: 86, balance: 86, weight: 86 }
  expect grow(genome, 7) == Body { spring: 106, legs: 108, curl: 86, balance: 93, weight: 86 }
}

fn effects(gene: Gene) -> [Int; 5] {
  [gene.spring, gene.legs, gene.curl, gene.balance, gene.weight]
}

test "the genomes that push a trait furthest still make a body" {
  column = each(0..5)
  direction = each(-1, 1)
  var genome = Genome {}
  for gene in Gene.all {
    if effects(gene)[column] * direction > 0 { genome = genome.with_copies(gene, 2) }
  }

  expect grow(genome, most_practice).balance == grow(genome, 0).balance + 15
}
