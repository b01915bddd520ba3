// Which acts are open, and which have had their premieres.
part of circus

// The first time that an act came off.
pub data Premiere { act: Act, day: Size, fleas: List<FleaId> }

pub fn Circus.premiere_of(self, act: Act) -> Premiere? {
  @premieres.first_where(premiere => premiere.act == act)
}

spec fn Circus.has_staged(self, act: Act) -> Bool {
  any premiere in @premieres { premiere.act == act }
}

// A rare gene is discovered when a flea that has it first rehearses, and stays so after it retires.
pub fn Circus.has_discovered(self, gene: genes.Gene) -> Bool {
  @fleas.any(flea => flea.genome.copies(gene) > 0 and not flea.records.is_empty())
}

pub fn Circus.is_open(self, act: Act) -> Bool {
  claim if act.opening() is :by_rare_gene(gene) {
    result == any flea in @fleas { flea.genome.copies(gene) > 0 and flea.records.size > 0 }
  }

  claim if act == :dynasty { result == @has_staged(:triple) }

  match act.opening() {
    :from_the_start => true
    :by_rare_gene(gene) => @has_discovered(gene)
    :after_the_triple => @premiere_of(:triple) is not none
  }
}
