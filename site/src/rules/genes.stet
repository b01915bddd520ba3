// The genes, and how they pass from two parents to a child.
import json { Json }
import random

// Each copy of a gene adds its row to a flea's body, so no gene changes just one thing. A common
// gene always has a price. The rare ones give without taking much back.
pub table Gene | title: Str | is_rare: Bool | spring: Int | legs: Int | curl: Int | balance: Int
    | weight: Int {
  coil    | "Coil"    | false | 12 | 0  | 3  | -8 | 0
  brawn   | "Brawn"   | false | 13 | 0  | -3 | -3 | 5
  stilt   | "Stilt"   | false | 2  | 12 | -4 | -5 | 0
  whip    | "Whip"    | false | 4  | 5  | 7  | -9 | 0
  tuck    | "Tuck"    | false | 0  | -4 | 10 | -6 | 0
  wisp    | "Wisp"    | false | -2 | 0  | 0  | -5 | -8
  anchor  | "Anchor"  | false | -3 | 0  | 0  | 11 | 7
  squat   | "Squat"   | false | 0  | -8 | 2  | 8  | 3
  amber   | "Amber"   | true  | 24 | 0  | 0  | 14 | 0
  pillbug | "Pillbug" | true  | -5 | -4 | 14 | 6  | 0
  velvet  | "Velvet"  | true  | 3  | 0  | 2  | 24 | -2
  comet   | "Comet"   | true  | 4  | 20 | 0  | 10 | -4
}

pub const rare_genes: List<Gene> = [:amber, :pillbug, :velvet, :comet]

// About one child in this many hatches with a copy of a rare gene that no parent gave it.
pub const mutation_odds = 16

// An ordinary flea has this chance, in percent, of each of the two copies of a common gene.
const common_percent = 35

pub type Copies = Int where 0 <= it <= 2

// How many copies of each gene a flea has, in the order of the table.
pub data Genome { counts: [Copies; 12] = [0; 12] }
Genome is Json

pub fn Genome.copies(self, gene: Gene) -> Copies { @counts[Int(gene)] }

pub fn Genome.with_copies(self, gene: Gene, copies: Copies) -> Genome {
  var changed = copy self
  changed.counts[Int(gene)] = copies
  changed
}

pub fn Genome.rarities(self) -> List<Gene> { rare_genes.filter(gene => @copies(gene) > 0) }

pub fn Genome.is_ordinary(self) -> Bool { rare_genes.all(gene => @copies(gene) == 0) }

// The genome of a flea that has no family in the circus.
pub fn ordinary(luck: Int) -> Genome {
  claim result.is_ordinary()

  var dice = random.new(luck), genome = Genome {}
  for gene in Gene.all {
    if gene.is_rare { continue }
    first = if dice.below(100) < common_percent { 1 } else { 0 }
    second = if dice.below(100) < common_percent { 1 } else { 0 }
    genome = genome.with_copies(gene, first + second)
  }

  genome
}

// A parent hands down one of its two chromosomes, and a coin decides which.
table handed_down(copies: Copies, is_heads: Bool) -> Copies {
  2 | _    => 1
  1 | true => 1
  _ | _    => 0
}

// A child without a mutation. It can't get a gene that neither parent has, or miss one that a
// parent has twice.
pub fn cross(first: Genome, second: Genome, luck: Int) -> Genome {
  claim every i in 0..12 {
    (a, b) = (first.counts[i], second.counts[i])
    a / 2 + b / 2 <= result.counts[i] <= min(a, 1) + min(b, 1)
  }

  var dice = random.stream(luck, 0), child = Genome {}
  for i in 0..12 {
    child.counts[i] = handed_down(first.counts[i], dice.below(2) == 0)
      + handed_down(second.counts[i], dice.below(2) == 0)
  }

  child
}

// A child, which now and then has one more copy of a rare gene than its parents gave it.
pub fn conceive(first: Genome, second: Genome, luck: Int) -> Genome {
  claim every gene: Gene {
    inherited = cross(first, second, luck).copies(gene)
    result.copies(gene) == inherited or (gene.is_rare and result.copies(gene) == inherited + 1)
  }

  child = cross(first, second, luck)
  var dice = random.stream(luck, 1)
  if dice.below(mutation_odds) != 0 { return child }
  gene = rare_genes[dice.below(rare_genes.size)]
  child.with_copies(gene, min(child.copies(gene) + 1, 2))
}
