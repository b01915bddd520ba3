// How fleas join the circus, and how old ones make room for them.
part of circus

pub const clutch_size = 4
pub const troupe_limit = 24
pub const stray_price = 90

// Each clutch in a day costs more than the last, and after these the nursery is shut.
pub const clutch_prices: List<Size> = [10, 20, 50]

pub type Refusal = needs_two | too_young(FleaId) | nursery_shut | too_poor | no_room

// What it takes for new fleas to join.
pub data Terms { price: Size, leavers: List<FleaId> }

// A third parent takes the place of the second, so that one flea can be tried with several mates.
pub fn Circus.set_parent(edit self, id: FleaId, is_picked: Bool) {
  claim @parents.has(id) == (is_picked and @is_in_troupe(id))
  claim identical(self, Circus { ..old self, parents: @parents })

  if not @is_in_troupe(id) or @parents.has(id) == is_picked { return }
  if is_picked {
    @parents.truncate(1)
    @parents.push(id)
  } else {
    @parents.retain(other => other != id)
  }
}

// A flea has to be a day old to breed, so a dynasty gains one generation a day at most.
pub fn Circus.is_too_young(self, flea: Flea) -> Bool {
  flea.origin is :child(_, _) and flea.joined_on == @day
}

pub fn Circus.clutch_terms(self, first: FleaId, second: FleaId) -> Terms {
  if first == second or not @is_in_troupe(first) or not @is_in_troupe(second) {
    fail Refusal.needs_two
  }

  for id in [first, second] {
    if @is_too_young(@fleas[id]) { fail Refusal.too_young(id) }
  }

  price = clutch_prices.get(@clutches_today) else fail Refusal.nursery_shut
  @terms(price, clutch_size, [first, second])
}

pub fn Circus.stray_terms(self) -> Terms { @terms(stray_price, 1, []) }

// It has no part tonight, and no record that passes a running commission.
spec fn Circus.is_idle(self, id: FleaId) -> Bool {
  (every part in @cast() { part.flea != id }) and every commission in @commissions {
    every record in @fleas[id].records { not commission.stunt().is_met_by(record) }
  }
}

spec fn Circus.could_go(self, id: FleaId, spared: [FleaId]) -> Bool {
  @is_in_troupe(id) and not @fleas[id].is_kept and not @parents.has(id) and not spared.has(id)
}

// No flea that's needed has retired while an idle one that could have gone is left.
spec fn has_spared_the_needed(before: Circus, after: Circus, spared: [FleaId]) -> Bool {
  every gone in 0..before.fleas.size {
    every left in 0..before.fleas.size {
      if before.is_in_troupe(gone) and not after.is_in_troupe(gone) and not before.is_idle(gone) {
        not (after.is_in_troupe(left) and before.could_go(left, spared) and before.is_idle(left))
      }
    }
  }
}

// A commission that's short of fleas isn't cast, so those that it's waiting on have no part.
fn Circus.is_needed(self, id: FleaId, cast: [Part]) -> Bool {
  claim if id < @fleas.size and cast == @cast() { result == not @is_idle(id) }

  cast.any(part => part.flea == id)
    or @commissions.any(it => casting.has_rehearsed(@fleas[id].records, :commission(it)))
}

fn Circus.in_order_of_retirement(self, spared: [FleaId]) -> List<FleaId> {
  claim every id: FleaId { result.has(id) == @could_go(id, spared) }
  claim result.size == @troupe().count(flea => @could_go(flea.id, spared))
  claim every j in 0..result.size {
    every i in 0..j {
      if @is_idle(result[i]) == @is_idle(result[j]) {
        result[i] <= result[j]
      } else {
        @is_idle(result[i])
      }
    }
  }

  cast = @cast()
  @troupe()
    .filter(flea => not flea.is_kept and not @parents.has(flea.id) and not spared.has(flea.id))
    .map(flea => flea.id)
    .sorted_by(id => (@is_needed(id, cast), id))
}

// The oldest fleas retire to make room, but never one that's kept, picked or spared, and those that
// are needed go last.
fn Circus.terms(self, price: Size, newcomers: Size, spared: [FleaId]) -> Terms {
  claim if succeeds {
    every id in result.leavers { @could_go(id, spared) }
  }

  // Idle fleas go before the others, and within each of those the oldest go first.
  claim if succeeds {
    every gone in result.leavers {
      every left in 0..@fleas.size {
        if @could_go(left, spared) and not result.leavers.has(left) {
          if @is_idle(gone) == @is_idle(left) { gone < left } else { @is_idle(gone) }
        }
      }
    }
  }

  // Being needed never stands in the way of a purchase.
  claim succeeds
    == (@purse >= price
      and @troupe().count(flea => @could_go(flea.id, spared))
        >= @troupe().size + newcomers - troupe_limit)

  // Just enough go for the newcomers to have beds.
  claim if succeeds {
    result.price == price
      and result.leavers.size == max(@troupe().size + newcomers - troupe_limit, 0)
  }

  if @purse < price { fail Refusal.too_poor }
  excess = max(@troupe().size + newcomers - troupe_limit, 0)
  free_to_go = @in_order_of_retirement(spared)
  if free_to_go.size < excess { fail Refusal.no_room }
  Terms { price, leavers: free_to_go[..excess] }
}

fn Circus.accept(edit self, terms: Terms) {
  proved require every id in terms.leavers {
    id < @fleas.size and not @fleas[id].is_kept and not @parents.has(id)
  }

  claim @purse == old @purse - terms.price and @fleas.size == old @fleas.size
  claim every id, before in old @fleas {
    @fleas[id].is_retired == (before.is_retired or terms.leavers.has(id))
  }

  @purse -= terms.price
  for id in terms.leavers { @fleas[id].is_retired = true }
}

spec fn Circus.has_kept_carrier(self, gene: genes.Gene) -> Bool {
  any flea in @fleas {
    flea.is_kept and not flea.is_retired and flea.genome.copies(gene) > 0
  }
}

spec fn Circus.keeps_the_rarities_of(self, flea: Flea) -> Bool {
  every gene in genes.rare_genes { flea.genome.copies(gene) == 0 or @has_kept_carrier(gene) }
}

// So that a rare gene isn't lost by an oversight, a newcomer is kept if no kept flea has it yet.
fn Circus.newcomer(self, genome: genes.Genome, origin: Origin, generation: Int) -> Flea {
  // Each rare gene that it has is in a kept flea, which is the newcomer if there's no other.
  claim result.is_kept
    == any gene in genes.rare_genes { genome.copies(gene) > 0 and not @has_kept_carrier(gene) }

  kept = @troupe().filter(other => other.is_kept)
  var newcomer = Flea(@fleas.size, genome, origin, generation, @day)
  newcomer.is_kept =
    genome.rarities().any(gene => kept.all(other => other.genome.copies(gene) == 0))
  newcomer
}

pub fn Circus.breed(edit self, first: FleaId, second: FleaId) {
  claim if fails { identical(self, old self) } else { @fleas.size == old @fleas.size + clutch_size }
  claim if succeeds { @is_in_troupe(first) and @is_in_troupe(second) }
  claim has_spared_the_needed(old self, self, [first, second])

  // Neither parent hatched today, and a flea can't be both of them.
  claim if succeeds {
    first != second and every id in [first, second] {
      @fleas[id].origin is :founder | :stray or @fleas[id].joined_on != @day
    }
  }

  claim every id in old @fleas.size..@fleas.size {
    @fleas[id].origin == :child(first, second) and @fleas[id].joined_on == @day
  }

  claim every id in old @fleas.size..@fleas.size { @keeps_the_rarities_of(@fleas[id]) }

  // A child comes of its parents' genes and its own luck, and has none of their practice.
  claim every id in old @fleas.size..@fleas.size {
    @fleas[id].practice == 0
      and @fleas[id].genome
        == genes.conceive(old @fleas[first].genome, old @fleas[second].genome, luck(@seed, id))
  }

  @accept(@clutch_terms(first, second))
  @clutches_today += 1
  generation = max(@fleas[first].generation, @fleas[second].generation) + 1
  for _ in 0..clutch_size {
    invariant @is_in_troupe(first) and @is_in_troupe(second)

    genome = genes.conceive(@fleas[first].genome, @fleas[second].genome, luck(@seed, @fleas.size))
    @fleas.push(@newcomer(genome, :child(first, second), generation))
  }
}

// A stray is an ordinary flea with one copy of whichever rare gene the troupe has least of.
pub fn Circus.hire_stray(edit self) {
  claim if fails { identical(self, old self) } else { @purse == old @purse - stray_price }
  claim if succeeds {
    @fleas.size == old @fleas.size + 1 and not @fleas[old @fleas.size].genome.is_ordinary()
  }

  claim if succeeds { @keeps_the_rarities_of(@fleas[old @fleas.size]) }
  claim has_spared_the_needed(old self, self, [])

  terms = @stray_terms()
  troupe = @troupe()
  gene = genes.rare_genes.min_by(gene => troupe.sum(flea => Int(flea.genome.copies(gene))))
    else panic("there are no rare genes")
  @accept(terms)
  genome = genes.ordinary(luck(@seed, @fleas.size)).with_copies(gene, 1)
  @fleas.push(@newcomer(genome, :stray, 1))
}
