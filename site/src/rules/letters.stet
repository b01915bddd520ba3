// The patrons, and the letters in which they order stunts.
import json { Json }
import random
import ./body { grow }
import ./genes { Gene, Genome }
import ./jump { Effort, Jump, full_energy, leap }
import ./stunt { Stunt }

pub const letters_a_morning = 3

// The bands' widths are in centimeters, and money is in pence.
pub table Rank | title: Str | players: Size | height_band: Size | length_band: Size | deposit: Size
    | fee: Size {
  village | "Village" | 1 | 3 | 6 | 20   | 80
  town    | "Town"    | 2 | 3 | 6 | 150  | 300
  court   | "Court"   | 3 | 2 | 4 | 1000 | 2000
}

pub Rank is Json

// The least renown at which the Town writes, and the Court.
pub const town_renown = 2
pub const court_renown = 5

pub fn rank_at(renown: Size) -> Rank {
  if renown >= court_renown { return :court }
  if renown >= town_renown { :town } else { :village }
}

table Rank.patrons(self) -> List<Text> {
  :village => [
    "Farmer Giles", "Widow Plumb", "Parson Meek", "Miss Thimble", "Granny Nettle",
    "Constable Budge", "Miller Dunn", "Nurse Pocket",
  ]
  :town    => [
    "Mayor Tubbs", "Judge Crabbe", "Doctor Leech", "Madame Tulle", "Alderman Stout", "Colonel Bray",
    "Professor Moth", "Banker Groat",
  ]
  :court   => [
    "Queen Adelaide", "Prince Leopold", "Duchess Ottilie", "Lord Ermine", "Lady Damask",
    "Count Orsino", "Baron Gilt", "Princess Maud",
  ]
}

pub type Somersaults = u8 where 1 <= it <= 3
pub type Centimeters = Int where 0 <= it <= 100_000

// `height` and `distance` are where the bands begin, and the rank says how wide they are.
pub data Letter {
  day: Size,
  patron: Text,
  rank: Rank,
  somersaults: Somersaults,
  height: Centimeters,
  distance: Centimeters,
}

pub Letter is Json

pub fn Letter.stunt(self) -> Stunt {
  Stunt {
    finish: :stuck,
    somersaults: @somersaults,
    most_somersaults: @somersaults,
    height: 10 * @height,
    ceiling: 10 * (@height + @rank.height_band),
    distance: 10 * @distance,
    farthest: 10 * (@distance + @rank.length_band),
  }
}

// This is what a patron asks for, in the jump's own numbers.
pub proof fn a_letter_takes_just_what_it_orders(letter: Letter, jump: Jump) {
  claim letter.stunt().is_met_by(jump)
    == (jump.degrees / 360 == letter.somersaults
      and 0 <= jump.height - 10 * letter.height <= 10 * letter.rank.height_band
      and 0 <= jump.distance - 10 * letter.distance <= 10 * letter.rank.length_band
      and min(jump.degrees % 360, 360 - jump.degrees % 360) <= jump.poise)
}

pub spec fn share_no_jump(a: Letter, b: Letter) -> Bool {
  every jump: Jump {
    not (a.stunt().is_met_by(jump) and b.stunt().is_met_by(jump))
  }
}

// Bands include both ends, so two that only touch still share a jump.
pub fn are_apart(a: Letter, b: Letter) -> Bool {
  claim if result { share_no_jump(a, b) }

  a.somersaults != b.somersaults
    or a.height + a.rank.height_band < b.height
    or b.height + b.rank.height_band < a.height
    or a.distance + a.rank.length_band < b.distance
    or b.distance + b.rank.length_band < a.distance
}

// All that the patrons go by. `genes` are those that a flea could be bred to have, `records` are
// the troupe's, and `busy` are the patrons who have a commission running, and so won't write.
pub data Morning {
  day: Size,
  luck: Int,
  rank: Rank,
  genes: List<Gene>,
  records: List<Jump>,
  busy: List<Text>,
}

// Some flea that has no genes but these could do it, untrained.
pub spec fn can_be_met(letter: Letter, genes: [Gene]) -> Bool {
  any genome: Genome {
    has_only(genome, genes)
      and any energy: Effort { letter.stunt().is_met_by(leap(grow(genome, 0), energy)) }
  }
}

spec fn has_only(genome: Genome, genes: [Gene]) -> Bool {
  every gene: Gene { genome.copies(gene) == 0 or genes.has(gene) }
}

pub fn Morning.letters(self) -> List<Letter> {
  claim result.size <= letters_a_morning
  claim every letter in result {
    letter.day == @day and letter.rank == @rank and can_be_met(letter, @genes)
  }

  claim every letter in result {
    every record in @records { not letter.stunt().is_met_by(record) }
  }

  claim every later in 0..result.size {
    every earlier in 0..later { share_no_jump(result[earlier], result[later]) }
  }

  // A flea's genes use the first two streams of its luck.
  var dice = random.stream(@luck, 2), letters = List<Letter>()
  patrons = dice.sample(@rank.patrons().filter(name => not @busy.has(name)), letters_a_morning)
  for patron in patrons {
    letters.push(@letter_from(patron, letters, edit dice) else break)
  }

  letters
}

// Nearly all stuck jumps are singles. So a patron has a favorite number of somersaults, and looks
// at this many fleas for it before taking any.
const patience = 100

// Goes through every flea that could be bred, in an order that the dice choose, until one makes a
// jump that's worth ordering.
fn Morning.letter_from(self, patron: Str, others: [Letter], edit dice: random.Rng) -> Letter? {
  count = 3.pow(@genes.size)

  // A stride that isn't a multiple of three comes to each number in turn.
  (start, stride) = (dice.below(count), 3 * dice.below(count) + 1)
  (favorite, first_effort) = (dice.between(1, 3), dice.below(full_energy))
  for step in 0..patience + count {
    body = grow(numbered_genome(@genes, (start + step * stride) % count), 0)
    for i in 0..full_energy {
      jump = leap(body, 1 + (first_effort + i) % full_energy)
      if step < patience and jump.somersaults() != favorite { continue }
      fresh = @letters_around(jump, patron).filter(letter => @is_fresh(letter, others))
      if dice.choice(fresh) is some(letter) { return letter }
    }
  }

  none
}

// Each digit of the number, in base three, is the copies of one of these genes.
fn numbered_genome(genes: [Gene], number: Size) -> Genome {
  claim has_only(result, genes)

  var genome = Genome {}, left = number
  for gene in genes {
    genome = genome.with_copies(gene, left % 3)
    left /= 3
  }

  genome
}

// Every letter that this jump would pass.
fn Morning.letters_around(self, jump: Jump, patron: Str) -> List<Letter> {
  claim every letter in result {
    letter.day == @day and letter.rank == @rank and letter.stunt().is_met_by(jump)
  }

  if not 1 <= jump.somersaults() <= 3 or jump.landing() != :stuck { return [] }
  somersaults = u8(jump.somersaults())
  var letters = List<Letter>()
  for height in max(jump.height.ceil_div(10) - @rank.height_band, 0)..=jump.height / 10 {
    for distance in max(jump.distance.ceil_div(10) - @rank.length_band, 0)..=jump.distance / 10 {
      letters.push(Letter { day: @day, patron, rank: @rank, somersaults, height, distance })
    }
  }

  letters
}

fn Morning.is_fresh(self, letter: Letter, others: [Letter]) -> Bool {
  stunt = letter.stunt()
  others.all(other => are_apart(other, letter)) and not @records.any(jump => stunt.is_met_by(jump))
}
