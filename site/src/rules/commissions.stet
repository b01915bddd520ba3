// How letters come, are signed, and are settled.
part of circus

pub const first_letters_day = 3
pub const most_commissions = 2
pub const shows_to_a_commission = 5
pub const royal_renown = 8

spec fn are_distinct(list: [Letter]) -> Bool {
  every later in 0..list.size {
    every earlier in 0..later { list[earlier] != list[later] }
  }
}

// The common genes, and the rare ones that have been discovered.
fn Circus.known_genes(self) -> List<genes.Gene> {
  claim every gene: genes.Gene {
    result.has(gene)
      == (not gene.is_rare
        or any flea in @fleas { flea.genome.copies(gene) > 0 and flea.records.size > 0 })
  }

  genes.Gene.all.filter(gene => not gene.is_rare or @has_discovered(gene))
}

// Each can be met with the genes that are known, no record in the troupe passes one, and no jump
// could pass two.
spec fn Circus.are_fair(self, post: [Letter]) -> Bool {
  (every letter in post { letters.can_be_met(letter, @known_genes()) })
    and (every letter in post {
      every flea in @fleas {
        flea.is_retired or every record in flea.records { not letter.stunt().is_met_by(record) }
      }
    })
    and (every later in 0..post.size {
      every earlier in 0..later { letters.share_no_jump(post[earlier], post[later]) }
    })
}

// They're saved with the night's show, so nothing that's done on their own day can change them.
fn Circus.tomorrows_letters(self) -> List<Letter> {
  claim @are_fair(result) and (@day + 1 >= 3 or result.is_empty())
  claim every letter in result { letter.rank == letters.rank_at(@renown) }

  if @day + 1 < first_letters_day { return [] }
  morning = letters.Morning {
    day: @day + 1,
    luck: luck(@seed, @day + 1),
    rank: letters.rank_at(@renown),
    genes: @known_genes(),
    records: @troupe().flat_map(flea => flea.records),
    busy: @commissions.map(commission => commission.patron),
  }

  prove every flea in @fleas {
    flea.is_retired or every record in flea.records { morning.records.has(record) }
  }

  morning.letters()
}

// This counts tonight's. A letter can be signed only on the day that it came.
pub fn Circus.shows_left(self, commission: Letter) -> Int {
  commission.day + shows_to_a_commission - @day
}

pub type Obstacle = letter_gone | two_running | short_purse

pub fn Circus.obstacle_to(self, letter: Letter) -> Obstacle? {
  if not @letters.has(letter) { return :letter_gone }
  if @commissions.size == most_commissions { return :two_running }
  if @purse < letter.rank.deposit { :short_purse } else { none }
}

pub fn Circus.sign(edit self, letter: Letter) {
  claim succeeds
    == (old @letters.has(letter)
      and old @commissions.size < 2
      and old @purse >= letter.rank.deposit)
  claim if fails {
    identical(self, old self)
  } else {
    identical(self, Circus {
      ..old self,
      purse: old @purse - letter.rank.deposit,
      letters: old @letters.filter(other => other != letter),
      commissions: @commissions,
    })
  }

  claim if succeeds {
    @commissions == old @commissions + [letter] and @shows_left(letter) == 5
  }

  if @obstacle_to(letter) is some(obstacle) { fail obstacle }
  @purse -= letter.rank.deposit
  @letters = @letters.filter(other => other != letter)
  @commissions.push(letter)
}

// A commission that ran out of shows. It costs no renown if there's none left to lose.
pub data Forfeit { commission: Letter, costs_renown: Bool }

fn is_brought_off(commission: Letter, outcomes: [Outcome]) -> Bool {
  outcomes.any(outcome => outcome.booking == :commission(commission) and outcome.came_off())
}

// Each commission came off, or was forfeited because this was its fifth show, or else runs on.
// Nothing else is forfeited or running.
spec fn are_settled(before: [Letter], after: [Letter], show: Show) -> Bool {
  (every it in before {
    is_unmet = not is_brought_off(it, show.outcomes)
    is_fifth = show.day == it.day + 4
    after.has(it) == (is_unmet and not is_fifth)
      and (any forfeit in show.forfeits { forfeit.commission == it }) == (is_unmet and is_fifth)
  })
    and (every it in after { before.has(it) })
    and (every forfeit in show.forfeits { before.has(forfeit.commission) })
    and (every later in 0..show.forfeits.size {
      every earlier in 0..later {
        show.forfeits[earlier].commission != show.forfeits[later].commission
      }
    })
}

// Gains count before losses.
spec fn renown_after(renown: Int, commissions: [Letter], show: Show) -> Int {
  max(renown + commissions.count(it => is_brought_off(it, show.outcomes)) - show.forfeits.size, 0)
}

// Ends the commissions that came off, and those whose last show this was.
fn Circus.settle(edit self, take outcomes: List<Outcome>) -> Show {
  claim result.day == @day and result.outcomes == outcomes
  claim are_settled(old @commissions, @commissions, result)
  claim @renown == renown_after(old @renown, old @commissions, result)
  claim identical(self, Circus { ..old self, commissions: @commissions, renown: @renown })
  claim every commission in @commissions { @shows_left(commission) > 1 }

  unmet = @commissions.filter(it => not is_brought_off(it, outcomes))
  lapsed = unmet.filter(it => @shows_left(it) == 1)
  earned = @renown + @commissions.count(it => is_brought_off(it, outcomes))
  @commissions = unmet.filter(it => @shows_left(it) > 1)
  @renown = max(earned - lapsed.size, 0)
  forfeits =
    List.filled_by(lapsed.size, i => Forfeit { commission: lapsed[i], costs_renown: i < earned })
  Show { day: @day, outcomes, forfeits }
}
