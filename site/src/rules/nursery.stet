// How fleas join the circus, by hatching or by being hired.
part of circus

pub const clutch_size = 4
pub const stray_price = 90

// Each clutch in a day costs more than the last, and after these the nursery is shut.
pub const clutch_prices: List<Size> = [10, 20, 50]

pub type Refusal = needs_two | too_young(FleaId) | nursery_shut | too_poor | no_room

// What it takes for new fleas to join: a price, and the fleas that retire to make room.
pub data Terms { price: Size, leavers: List<FleaId> }

// A third parent takes the place of the second, so that one flea can be tried with several mates.
pub fn Circus.set_parent(edit self, id: FleaId, is_picked: Bool) {
  claim @parents.has(id) == (is_picked and @is_in_troupe(id))
  claim identical(self, Circus { ..old self, parents: @parents })

  if not @is_in_troupe(id) or @parents.has(id) == is_picked { return }
  if is_picked {
    @parents.truncate(1)
    @parents.push(id)
  } else {
    @parents.retain(other => other != id)
  }
}

// A flea has to be a day old to breed, so a dynasty gains one generation a day at most.
pub fn Circus.is_too_young(self, flea: Flea) -> Bool {
  flea.origin is :child(_, _) and flea.joined_on == @day
}

pub fn Circus.clutch_terms(self, first: FleaId, second: FleaId) -> Terms {
  if first == second or not @is_in_troupe(first) or not @is_in_troupe(second) {
    fail Refusal.needs_two
  }

  for id in [first, second] {
    if @is_too_young(@fleas[id]) { fail Refusal.too_young(id) }
  }

  price = clutch_prices.get(@clutches_today) else fail Refusal.nursery_shut
  @price_and_leavers(price, clutch_size, [first, second])
}

pub fn Circus.stray_terms(self) -> Terms { @price_and_leavers(stray_price, 1, []) }

fn Circus.price_and_leavers(self, price: Size, newcomers: Size, breeders: [FleaId]) -> Terms {
  claim succeeds == (@purse >= price and @can_make_room(newcomers, breeders))
  claim if succeeds {
    result.price == price and @leavers_to_make_room(newcomers, breeders) == result.leavers
  }

  if @purse < price { fail Refusal.too_poor }
  leavers = @leavers_to_make_room(newcomers, breeders) else fail Refusal.no_room
  Terms { price, leavers }
}

spec fn Circus.has_kept_carrier(self, gene: genes.Gene) -> Bool {
  any flea in @fleas {
    flea.is_kept and not flea.is_retired and flea.genome.copies(gene) > 0
  }
}

spec fn Circus.keeps_the_rarities_of(self, flea: Flea) -> Bool {
  every gene in genes.rare_genes { flea.genome.copies(gene) == 0 or @has_kept_carrier(gene) }
}

// So that a rare gene isn't lost by an oversight, a newcomer is kept if no kept flea has it yet.
fn Circus.newcomer(self, genome: genes.Genome, origin: Origin, generation: Int) -> Flea {
  // Each rare gene that it has is in a kept flea, which is the newcomer if there's no other.
  claim result.is_kept
    == any gene in genes.rare_genes { genome.copies(gene) > 0 and not @has_kept_carrier(gene) }

  kept = @troupe().filter(other => other.is_kept)
  var newcomer = Flea(@fleas.size, genome, origin, generation, @day)
  newcomer.is_kept =
    genome.rarities().any(gene => kept.all(other => other.genome.copies(gene) == 0))
  newcomer
}

pub fn Circus.breed(edit self, first: FleaId, second: FleaId) {
  claim if fails { identical(self, old self) } else { @fleas.size == old @fleas.size + clutch_size }
  claim if succeeds { @is_in_troupe(first) and @is_in_troupe(second) }
  claim if succeeds { @purse == old @purse - clutch_prices[old @clutches_today] }
  claim has_retired_the_idle_first(old self, self, [first, second])

  // Neither parent hatched today, and a flea can't be both of them.
  claim if succeeds {
    first != second and every id in [first, second] {
      @fleas[id].origin is :founder | :stray or @fleas[id].joined_on != @day
    }
  }

  claim every id in old @fleas.size..@fleas.size {
    @fleas[id].origin == :child(first, second) and @fleas[id].joined_on == @day
  }

  claim every id in old @fleas.size..@fleas.size { @keeps_the_rarities_of(@fleas[id]) }

  // A child comes of its parents' genes and its own luck, and has none of their practice.
  claim every id in old @fleas.size..@fleas.size {
    @fleas[id].practice == 0
      and @fleas[id].genome
        == genes.conceive(old @fleas[first].genome, old @fleas[second].genome, luck(@seed, id))
  }

  terms = @clutch_terms(first, second)
  @purse -= terms.price
  @retire(terms.leavers)
  @clutches_today += 1
  generation = max(@fleas[first].generation, @fleas[second].generation) + 1
  for _ in 0..clutch_size {
    invariant @is_in_troupe(first) and @is_in_troupe(second)
    invariant every id, flea in @fleas { flea.id == id }

    genome = genes.conceive(@fleas[first].genome, @fleas[second].genome, luck(@seed, @fleas.size))
    @fleas.push(@newcomer(genome, :child(first, second), generation))
  }
}

// A stray is an ordinary flea with one copy of whichever rare gene the troupe has least of.
pub fn Circus.hire_stray(edit self) {
  claim if fails { identical(self, old self) } else { @purse == old @purse - stray_price }
  claim if succeeds {
    @fleas.size == old @fleas.size + 1 and not @fleas[old @fleas.size].genome.is_ordinary()
  }

  claim if succeeds { @keeps_the_rarities_of(@fleas[old @fleas.size]) }
  claim has_retired_the_idle_first(old self, self, [])

  terms = @stray_terms()
  troupe = @troupe()
  gene = genes.rare_genes.min_by(gene => troupe.sum(flea => Int(flea.genome.copies(gene))))
    else panic("there are no rare genes")
  @purse -= terms.price
  @retire(terms.leavers)
  genome = genes.ordinary(luck(@seed, @fleas.size)).with_copies(gene, 1)
  @fleas.push(@newcomer(genome, :stray, 1))
}
