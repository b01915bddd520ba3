// Who may retire, and who does when newcomers need beds.
//
// A flea that's kept or picked as a parent is *protected*, and never retires. Of the others, one
// that tonight's bill or a commission counts on is *needed*, and the rest are *idle*.
part of circus

pub const troupe_limit = 24

fn Circus.is_protected(self, id: FleaId) -> Bool { @fleas[id].is_kept or @parents.has(id) }

// Every flea that leaves the troupe does so here.
fn Circus.retire(edit self, leavers: [FleaId]) {
  proved require every id in leavers {
    id < @fleas.size and not @fleas[id].is_kept and not @parents.has(id)
  }

  claim @purse == old @purse and @fleas.size == old @fleas.size
  claim every id, before in old @fleas {
    @fleas[id].is_retired == (before.is_retired or leavers.has(id))
  }

  for id in leavers { @fleas[id].is_retired = true }
}

// It has no part tonight, and no record that passes a running commission.
spec fn Circus.is_idle(self, id: FleaId) -> Bool {
  (every part in @cast() { part.flea != id }) and every commission in @commissions {
    every record in @fleas[id].records { not commission.stunt().is_met_by(record) }
  }
}

// `breeders` are the parents of the clutch that needs the room. They stay, picked or not.
spec fn Circus.could_go(self, id: FleaId, breeders: [FleaId]) -> Bool {
  @is_in_troupe(id) and not @fleas[id].is_kept and not @parents.has(id) and not breeders.has(id)
}

spec fn Circus.can_make_room(self, newcomers: Size, breeders: [FleaId]) -> Bool {
  @troupe().count(flea => @could_go(flea.id, breeders)) >= @troupe().size + newcomers - troupe_limit
}

// No flea that's needed has retired while an idle one that could have gone is left.
spec fn has_retired_the_idle_first(before: Circus, after: Circus, breeders: [FleaId]) -> Bool {
  every gone in 0..before.fleas.size {
    every left in 0..before.fleas.size {
      if before.is_in_troupe(gone) and not after.is_in_troupe(gone) and not before.is_idle(gone) {
        not (after.is_in_troupe(left) and before.could_go(left, breeders) and before.is_idle(left))
      }
    }
  }
}

// A commission that's short of fleas isn't cast, so those that it's waiting on have no part.
fn Circus.is_needed(self, id: FleaId, cast: [Part]) -> Bool {
  claim if id < @fleas.size and cast == @cast() { result == not @is_idle(id) }

  cast.any(part => part.flea == id)
    or @commissions.any(it => casting.has_rehearsed(@fleas[id].records, :commission(it)))
}

fn Circus.in_order_of_retirement(self, breeders: [FleaId]) -> List<FleaId> {
  claim every id: FleaId { result.has(id) == @could_go(id, breeders) }
  claim result.size == @troupe().count(flea => @could_go(flea.id, breeders))
  claim every j in 0..result.size {
    every i in 0..j {
      if @is_idle(result[i]) == @is_idle(result[j]) {
        result[i] <= result[j]
      } else {
        @is_idle(result[i])
      }
    }
  }

  cast = @cast()
  @troupe()
    .filter(flea => not @is_protected(flea.id) and not breeders.has(flea.id))
    .map(flea => flea.id)
    .sorted_by(id => (@is_needed(id, cast), id))
}

// The fleas that would retire to give these newcomers beds, or none if too few can go.
fn Circus.leavers_to_make_room(self, newcomers: Size, breeders: [FleaId]) -> List<FleaId>? {
  // Being needed never stands in the way of making room.
  claim (result is not none) == @can_make_room(newcomers, breeders)

  // Just enough go for the newcomers to have beds.
  claim if result is some(leavers) {
    leavers.size == max(@troupe().size + newcomers - troupe_limit, 0)
      and every id in leavers { @could_go(id, breeders) }
  }

  // Idle fleas go before the others, and within each of those the oldest go first.
  claim if result is some(leavers) {
    every gone in leavers {
      every left in 0..@fleas.size {
        if @could_go(left, breeders) and not leavers.has(left) {
          if @is_idle(gone) == @is_idle(left) { gone < left } else { @is_idle(gone) }
        }
      }
    }
  }

  excess = max(@troupe().size + newcomers - troupe_limit, 0)
  free_to_go = @in_order_of_retirement(breeders)
  if free_to_go.size < excess { return none }
  free_to_go[..excess]
}
