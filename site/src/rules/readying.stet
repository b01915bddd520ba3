// Readying the cast: bringing each player to an energy at which it has done its stunt.
part of circus

// Of the levels of energy at which a flea has done its stunt, the cheapest to reach, and then the
// nearest to what it has now.
pub fn Circus.cue_for(self, part: Part) -> Effort {
  claim any record in @fleas[part.flea].records {
    record.energy == result and part.booking.stunt().is_met_by(record)
  }

  // No good record would take fewer drops to reach.
  claim every record in @fleas[part.flea].records {
    if part.booking.stunt().is_met_by(record) {
      result <= max(record.energy, @fleas[part.flea].energy)
    }
  }

  flea = @fleas[part.flea]
  good = flea.records.filter(jump => part.booking.stunt().is_met_by(jump)).map(jump => jump.energy)
  good.min_by(energy => (energy > flea.energy, (Int(energy) - flea.energy).abs()))
    else panic("a flea was cast without a record")
}

pub fn Circus.is_on_cue(self, part: Part) -> Bool {
  claim if result { @fleas[part.flea].is_primed_for(part.booking.stunt()) }

  @fleas[part.flea].energy == @cue_for(part)
}

// The price of the fewest drops that would bring a player to the energy of a good record.
spec fn least_price(part: Part, fleas: [Flea]) -> Int {
  flea = fleas.get(part.flea) else return 0
  good = flea.records.filter(jump => part.booking.stunt().is_met_by(jump))
  max((good.map(jump => Int(jump.energy)).min() else 0) - flea.energy, 0) * drop_price
}

spec fn least_price_of_booking(cast: [Part], booking: Booking, fleas: [Flea]) -> Int {
  cast.filter(part => part.booking == booking).sum(part => least_price(part, fleas))
}

pub fn Circus.price_of_cue(self, part: Part) -> Int {
  claim result == least_price(part, @fleas)

  max(Int(@cue_for(part)) - @fleas[part.flea].energy, 0) * drop_price
}

// What it costs to bring all of a booking's players to their cues.
pub fn Circus.price_of_booking(self, cast: [Part], booking: Booking) -> Int {
  claim result == least_price_of_booking(cast, booking, @fleas)

  cast.filter(part => part.booking == booking).sum(part => @price_of_cue(part))
}

// Whether some booking needs readying, and the purse can pay for it.
pub fn Circus.can_ready(self, cast: [Part]) -> Bool {
  cast.any(part => not @is_on_cue(part) and @price_of_booking(cast, part.booking) <= @purse)
}

// Each of the booking's players is on the energy of a good record, so it can't fail.
spec fn Circus.is_sure_of(self, cast: [Part], booking: Booking) -> Bool {
  every part in cast {
    part.booking != booking or @fleas[part.flea].is_primed_for(booking.stunt())
  }
}

// All that the ringmaster goes by is the same in both.
spec fn has_same_books(one: Circus, other: Circus) -> Bool {
  one.premieres == other.premieres
    and one.commissions == other.commissions
    and one.fleas.size == other.fleas.size
    and every id, a in one.fleas {
      b = other.fleas[id]
      a.genome == b.genome and a.records == b.records and a.is_retired == b.is_retired
    }
}

proof fn same_books_give_the_same_cast(one: Circus, other: Circus) {
  require has_same_books(one, other)
  claim one.cast() == other.cast()

  proof filter_same(Act.all, act => one.is_open(act), act => other.is_open(act))
  prove one.wanted_acts() == other.wanted_acts()
  prove one.rehearsal_book() == other.rehearsal_book()
}

proof fn same_players_cost_the_same(cast: [Part], booking: Booking, one: [Flea], other: [Flea]) {
  require every part in cast {
    part.booking != booking or one.get(part.flea) == other.get(part.flea)
  }

  claim least_price_of_booking(cast, booking, one) == least_price_of_booking(cast, booking, other)
}

// Readies the cast a booking at a time, since each pays only if all its players bring it off. If
// the money won't stretch to them all, those that pay most tonight come first.
pub fn Circus.ready_the_cast(edit self) {
  claim @cast() == old @cast() and @purse <= old @purse

  // A booking is left in doubt only if what's left in the purse couldn't make it sure.
  claim every part in old @cast() {
    @is_sure_of(old @cast(), part.booking)
      or @purse < least_price_of_booking(old @cast(), part.booking, old @fleas)
  }

  // No flea is fed or exercised for a booking that's still left in doubt.
  claim every id, before in old @fleas {
    @fleas[id] == before
      or any part in old @cast() { part.flea == id and @is_sure_of(old @cast(), part.booking) }
  }

  cast = @cast()
  best_first = @running_order(cast).sorted_by(booking => -@pay_for(booking))

  // The running order leaves out only a commission that isn't running, and none of those is cast.
  prove every part in cast { best_first.has(part.booking) }
  for done, booking in best_first {
    invariant has_same_books(self, old self) and @purse <= old @purse
    invariant every i in 0..done {
      @is_sure_of(cast, best_first[i])
        or @purse < least_price_of_booking(cast, best_first[i], old @fleas)
    }

    invariant every id, before in old @fleas {
      @fleas[id] == before
        or any part in cast { part.flea == id and @is_sure_of(cast, part.booking) }
    }

    // A booking that's still in doubt hasn't been touched, so it costs what it did at the start.
    prove @is_sure_of(cast, booking)
        or least_price_of_booking(cast, booking, @fleas)
          == least_price_of_booking(cast, booking, old @fleas) by {
      if not @is_sure_of(cast, booking) {
        same_players_cost_the_same(cast, booking, @fleas, old @fleas)
      }
    }

    if @price_of_booking(cast, booking) <= @purse { @ready_booking(cast, booking) }
  }

  proof same_books_give_the_same_cast(self, old self)
}

// Brings each of a booking's players to its cue, with a meal or a turn on the treadmill.
fn Circus.ready_booking(edit self, cast: [Part], booking: Booking) {
  proved require every part in cast { part.flea < @fleas.size }
  proved require casting.has_one_part_each(cast)
  claim has_same_books(self, old self) and @is_sure_of(cast, booking)
  claim @purse == old @purse - least_price_of_booking(cast, booking, old @fleas)
    and @purse <= old @purse
  claim every id, before in old @fleas {
    @fleas[id] == before or cast.has(Part { booking, flea: id })
  }

  claim every other: Booking { @is_sure_of(cast, other) or not old @is_sure_of(cast, other) }

  @purse -= @price_of_booking(cast, booking)
  for done, part in cast {
    invariant @is_sure_of(cast[..done], booking)

    if part.booking != booking { continue }
    cue = @cue_for(part)
    @fleas[part.flea].set_energy(cue)
  }
}
