// Tonight's bill: what can be booked, what it pays, and who is cast in it.
part of circus

// What a booking brings in if it comes off tonight. An act pays double until it has come off once.
pub fn Circus.pay_for(self, booking: Booking) -> Int {
  claim if booking is :act(act) {
    result == act.fee * if @has_staged(act) { 1 } else { 2 }
  }

  claim if booking is :commission(letter) { result == letter.rank.fee + letter.rank.deposit }

  match booking {
    :act(act) => if @premiere_of(act) is none { 2 * act.fee } else { act.fee }
    :commission(letter) => letter.rank.fee + letter.rank.deposit
  }
}

pub fn Circus.can_book(self, booking: Booking) -> Bool {
  claim if booking is :act(act) { result == @is_open(act) }
  claim if booking is :commission(letter) { result == @commissions.has(letter) }

  match booking {
    :act(act) => @is_open(act)
    :commission(letter) => @commissions.has(letter)
  }
}

// The running commissions, in the order signed, and then these acts.
fn Circus.commissions_then_acts(self, acts: [Act]) -> List<Booking> {
  claim every booking: Booking {
    result.has(booking) == match booking {
      :act(act) => acts.has(act)
      :commission(letter) => @commissions.has(letter)
    }
  }

  @commissions.map(letter => Booking.commission(letter)) + acts.map(act => Booking.act(act))
}

fn Circus.wanted_acts(self) -> List<Act> { @by_preference(Act.all.filter(act => @is_open(act))) }

// The ringmaster wants new acts first, and then the best paid.
fn Circus.by_preference(self, acts: [Act]) -> List<Act> {
  acts.sorted_by(act => (@premiere_of(act) is not none, -act.fee))
}

fn Circus.rehearsal_book(self) -> List<casting.Records> {
  // He's shown all the records of everyone in the troupe, and no others.
  claim result.size == @fleas.size
  claim every id, flea in @fleas {
    if flea.is_retired { result[id].is_empty() } else { result[id] == flea.records }
  }

  @fleas.map(flea => if flea.is_retired { List<Jump>() } else { flea.records })
}

pub fn Circus.cast(self) -> List<Part> {
  claim casting.has_one_part_each(result)
  claim every part in result {
    @is_in_troupe(part.flea)
      and any record in @fleas[part.flea].records { part.booking.stunt().is_met_by(record) }
  }

  claim every part in result {
    @can_book(part.booking) and casting.players_in(result, part.booking) == part.booking.players()
  }

  casting.cast(@commissions_then_acts(@wanted_acts()), @rehearsal_book())
}

// A cast's running order, which opens with the commissions and saves the best act for last.
pub fn Circus.running_order(self, cast: [Part]) -> List<Booking> {
  claim every booking: Booking {
    result.has(booking)
      == ((booking is :act(_) or @can_book(booking))
        and any part in cast { part.booking == booking })
  }

  claim every later in 0..result.size {
    every earlier in 0..later { result[earlier] != result[later] }
  }

  @commissions_then_acts(Act.all).filter(booking => cast.any(part => part.booking == booking))
}
