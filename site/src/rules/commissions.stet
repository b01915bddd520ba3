// How letters come, are signed, and are settled.
part of circus

pub const first_letters_day = 3
pub const most_commissions = 2
pub const shows_to_a_commission = 5
pub const royal_renown = 8

spec fn are_distinct(list: [Letter]) -> Bool {
  every later in 0..list.size {
    every earlier in 0..later { list[earlier] != list[later] }
  }
}

// The common genes, and the rare ones that have been discovered.
fn Circus.known_genes(self) -> List<genes.Gene> {
  genes.Gene.all.filter(gene => not gene.is_rare or @has_discovered(gene))
}

// They're saved with the night's show, so nothing that's done on their own day can change them.
fn Circus.tomorrows_letters(self) -> List<Letter> {
  if @day + 1 < first_letters_day { return [] }
  morning = letters.Morning {
    day: @day + 1,
    luck: luck(@seed, @day + 1),
    rank: letters.rank_at(@renown),
    genes: @known_genes(),
    records: @troupe().flat_map(flea => flea.records),
    busy: @commissions.map(commission => commission.patron),
  }

  morning.letters()
}

// This counts tonight's. A letter can be signed only on the day that it came.
pub fn Circus.shows_left(self, commission: Letter) -> Int {
  commission.day + shows_to_a_commission - @day
}

pub type Obstacle = letter_gone | two_running | short_purse

pub fn Circus.obstacle_to(self, letter: Letter) -> Obstacle? {
  if not @letters.has(letter) { return :letter_gone }
  if @commissions.size == most_commissions { return :two_running }
  if @purse < letter.rank.deposit { :short_purse } else { none }
}

pub fn Circus.sign(edit self, letter: Letter) {
  claim succeeds
    == (old @letters.has(letter)
      and old @commissions.size < 2
      and old @purse >= letter.rank.deposit)
  claim if fails {
    identical(self, old self)
  } else {
    identical(self, Circus {
      ..old self,
      purse: old @purse - letter.rank.deposit,
      letters: old @letters.filter(other => other != letter),
      commissions: @commissions,
    })
  }

  claim if succeeds {
    @commissions == old @commissions + [letter] and @shows_left(letter) == 5
  }

  if @obstacle_to(letter) is some(obstacle) { fail obstacle }
  @purse -= letter.rank.deposit
  @letters = @letters.filter(other => other != letter)
  @commissions.push(letter)
}

// A commission that ran out of shows. It costs no renown if there's none left to lose.
pub data Forfeit { commission: Letter, costs_renown: Bool }

fn is_brought_off(commission: Letter, outcomes: [Outcome]) -> Bool {
  outcomes.any(outcome => outcome.booking == :commission(commission) and outcome.came_off())
}

// Ends the commissions that came off, and those whose last show this was.
fn Circus.settle(edit self, outcomes: [Outcome]) -> List<Forfeit> {
  unmet = @commissions.filter(it => not is_brought_off(it, outcomes))
  lapsed = unmet.filter(it => @shows_left(it) == 1)
  earned = @renown + @commissions.count(it => is_brought_off(it, outcomes))
  @commissions = unmet.filter(it => @shows_left(it) > 1)
  @renown = max(earned - lapsed.size, 0)
  List.filled_by(lapsed.size, i => Forfeit { commission: lapsed[i], costs_renown: i < earned })
}
