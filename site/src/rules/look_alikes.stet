// Clearing out the copies that a line leaves once it breeds true.
part of circus

// No stunt needs more fleas than this.
pub const enough_of_a_kind = 3

spec fn is_of_kind(flea: Flea, genome: genes.Genome) -> Bool {
  not flea.is_retired and flea.genome == genome
}

spec fn ranks_above(other: Flea, flea: Flea) -> Bool {
  is_of_kind(other, flea.genome)
    and (other.practice > flea.practice or (other.practice == flea.practice and other.id < flea.id))
}

spec fn has_three_above(flea: Flea, fleas: [Flea]) -> Bool {
  fleas.count(other => ranks_above(other, flea)) >= 3
}

// Unlike an idle flea, a spare one may have a record that passes a commission.
spec fn Circus.is_spare(self, id: FleaId) -> Bool {
  @is_in_troupe(id)
    and has_three_above(@fleas[id], @fleas)
    and every part in @cast() { part.flea != id }
}

spec fn number_of_kind(genome: genes.Genome, fleas: [Flea]) -> Int {
  fleas.count(flea => is_of_kind(flea, genome))
}

spec fn in_retirement(flea: Flea) -> Flea {
  var after = copy flea
  after.is_retired = true
  after
}

// Look-alikes rank by practice, most first, and then oldest first.
fn Circus.is_outranked(self, flea: Flea) -> Bool {
  claim result == has_three_above(flea, @fleas)

  above = @fleas.count(other => {
    not other.is_retired
      and other.genome == flea.genome
      and (-other.practice, other.id) < (-flea.practice, flea.id)
  })

  above >= enough_of_a_kind
}

// The spare fleas that aren't protected, oldest first.
pub fn Circus.spare_leavers(self) -> List<FleaId> {
  claim every id: FleaId {
    result.has(id) == (@is_spare(id) and not @fleas[id].is_kept and not @parents.has(id))
  }

  cast = @cast()
  var leavers = List<FleaId>()
  for id, flea in @fleas {
    invariant every other: FleaId {
      leavers.has(other)
        == (other < id
          and @is_spare(other)
          and not @fleas[other].is_kept
          and not @parents.has(other))
    }

    if flea.is_retired or @is_protected(id) { continue }
    if @is_outranked(flea) and not cast.any(part => part.flea == id) { leavers.push(id) }
  }

  leavers
}

// Going up the ranks from a flea with three above it leads to three that have fewer.
proof fn three_are_at_the_top(flea: Flea, fleas: [Flea]) {
  require has_three_above(flea, fleas)
  decreases (most_practice - flea.practice, flea.id)
  claim fleas.count(it => is_of_kind(it, flea.genome) and not has_three_above(it, fleas)) >= 3

  if fleas.first_where(it => ranks_above(it, flea) and has_three_above(it, fleas)) is some(better) {
    three_are_at_the_top(better, fleas)
  }
}

proof fn three_of_a_kind_stay(genome: genes.Genome, before: [Flea], after: [Flea]) {
  require after.size == before.size
  require every id, flea in before { after[id] == flea or has_three_above(flea, before) }
  claim number_of_kind(genome, after) >= min(number_of_kind(genome, before), 3)

  // Those at the top are all still there.
  prove every n in 0..=before.size {
    after[..n].count(it => is_of_kind(it, genome))
      >= before[..n].count(it => is_of_kind(it, genome) and not has_three_above(it, before))
  }

  if before.first_where(it => is_of_kind(it, genome) and has_three_above(it, before))
      is some(flea) {
    three_are_at_the_top(flea, before)
  }
}

// The circus may have changed since these fleas were named, so each goes only if it still would.
pub fn Circus.retire_look_alikes(edit self, named: [FleaId]) {
  claim identical(self, Circus { ..old self, fleas: @fleas }) and @fleas.size == old @fleas.size
  claim every id, before in old @fleas {
    goes = named.has(id) and old @is_spare(id) and not before.is_kept and not @parents.has(id)
    @fleas[id] == if goes { in_retirement(before) } else { before }
  }

  // No kind is left too few for a stunt that it had enough for.
  claim every genome: genes.Genome {
    number_of_kind(genome, @fleas) >= min(number_of_kind(genome, old @fleas), 3)
  } by {
    three_of_a_kind_stay(genome, old @fleas, @fleas)
  }

  // Tonight's players stay, and the ringmaster casts them just as he did.
  claim every part in old @cast() { @is_in_troupe(part.flea) }
  tested claim @cast() == old @cast()

  @retire(@spare_leavers().filter(id => named.has(id)))
}
