// How genes and practice make a body.
import ./genes { Gene, Genome }

// Each rehearsal adds a point of balance, up to this many.
pub const most_practice = 15

pub type Practice = Int where 0 <= it <= most_practice

// A typical flea has about 100 of each trait.
pub type Trait = Int where 40 <= it <= 300

pub data Body { spring: Trait, legs: Trait, curl: Trait, balance: Trait, weight: Trait }

// The body of a flea that has none of the genes.
const plain = Body { spring: 82, legs: 96, curl: 84, balance: 112, weight: 94 }

pub fn grow(genome: Genome, practice: Practice) -> Body {
  Body {
    spring: plain.spring + total(genome, gene => gene.spring),
    legs: plain.legs + total(genome, gene => gene.legs),
    curl: plain.curl + total(genome, gene => gene.curl),
    balance: plain.balance + total(genome, gene => gene.balance) + practice,
    weight: plain.weight + total(genome, gene => gene.weight),
  }
}

fn total(genome: Genome, effect: fn(Gene) -> Int) -> Int {
  Gene.all.sum(gene => genome.copies(gene) * effect(gene))
}
