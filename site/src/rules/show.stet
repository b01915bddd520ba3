// The evening show: how each booking goes, and what the audience pays.
part of circus

// The gate takes this much however the show goes, so a circus can always afford to breed again.
pub const gate_money = 10

// A player's jump is none if it was too tired to leave the floor.
pub data Performance { booking: Booking, flea: FleaId, jump: Jump? }

pub fn Performance.came_off(self) -> Bool {
  @jump is some(jump) and @booking.stunt().is_met_by(jump)
}

pub data Outcome { booking: Booking, players: List<Performance>, takings: Int, is_premiere: Bool }

pub fn Outcome.came_off(self) -> Bool {
  claim result == every player in @players {
    player.jump is some(jump) and player.booking.stunt().is_met_by(jump)
  }

  @players.all(player => player.came_off())
}

pub data Show { day: Size, outcomes: List<Outcome>, forfeits: List<Forfeit> = [] }

pub fn Show.takings(self) -> Int { gate_money + @outcomes.sum(outcome => outcome.takings) }

spec fn has_each_booking_once(outcomes: [Outcome]) -> Bool {
  every later in 0..outcomes.size {
    every earlier in 0..later { outcomes[earlier].booking != outcomes[later].booking }
  }
}

// No flea is in two of the bookings, or in two places in one of them.
spec fn has_each_flea_once(outcomes: [Outcome]) -> Bool {
  every i, one in outcomes {
    every j, other in outcomes {
      every m, a in one.players {
        every n, b in other.players { a.flea != b.flea or (i == j and m == n) }
      }
    }
  }
}

// A booking's players are just those who were cast for it.
spec fn has_its_cast(outcome: Outcome, cast: [Part]) -> Bool {
  outcome.players.size == casting.players_in(cast, outcome.booking)
    and (every player in outcome.players {
      player.booking == outcome.booking
        and cast.has(Part { booking: outcome.booking, flea: player.flea })
    })
    and (every part in cast {
      part.booking != outcome.booking or any player in outcome.players { player.flea == part.flea }
    })
    and (every later in 0..outcome.players.size {
      every earlier in 0..later { outcome.players[earlier].flea != outcome.players[later].flea }
    })
}

spec fn is_next_jump(player: Performance, fleas: [Flea]) -> Bool {
  player.flea < fleas.size and player.jump == fleas[player.flea].next_jump()
}

proof fn filtering_keeps_the_cast(cast: [Part], performances: [Performance], outcome: Outcome) {
  require casting.has_one_part_each(cast)
  require performances.size == cast.size
  require every i, part in cast {
    performances[i].booking == part.booking and performances[i].flea == part.flea
  }

  require outcome.players == performances.filter(player => player.booking == outcome.booking)
  claim has_its_cast(outcome, cast)
}

proof fn one_part_means_one_place(cast: [Part], outcomes: [Outcome]) {
  require casting.has_one_part_each(cast) and has_each_booking_once(outcomes)
  require every outcome in outcomes { has_its_cast(outcome, cast) }
  claim has_each_flea_once(outcomes)
}

// Plays the show, takes the money, and moves on to the next morning.
pub fn Circus.hold_show(edit self) -> Show {
  claim result.day == old @day
  claim @purse == old @purse + result.takings() and @day == old @day + 1
  claim @purse == old @purse + gate_money + result.outcomes.sum(outcome => outcome.takings)
  claim every outcome in result.outcomes {
    outcome.takings == if outcome.came_off() { old @pay_for(outcome.booking) } else { 0 }
  }

  // An act has its premiere when it first comes off, so it pays double only once.
  claim every act: Act {
    @has_staged(act)
      == (old @has_staged(act)
        or any outcome in result.outcomes { outcome.booking == :act(act) and outcome.came_off() })
  }

  // Each booking that was cast is played once, by all of its cast and nobody else.
  claim every part in old @cast() {
    any outcome in result.outcomes { outcome.booking == part.booking }
  }

  claim has_each_booking_once(result.outcomes) and has_each_flea_once(result.outcomes)
  claim every outcome in result.outcomes {
    has_its_cast(outcome, old @cast()) and outcome.players.size == outcome.booking.players()
  }

  // Each player jumps as its own body and energy say.
  claim every outcome in result.outcomes {
    every player in outcome.players { is_next_jump(player, old @fleas) }
  }

  // The records can be trusted: a player on the energy of a good rehearsal never fails.
  claim every outcome in result.outcomes {
    every player in outcome.players {
      if (old @fleas).get(player.flea) is some(before)
          and before.is_primed_for(player.booking.stunt()) {
        player.came_off()
      }
    }
  }

  // The audience never pays for a booking if anyone who was cast for it fails.
  claim every outcome in result.outcomes {
    outcome.takings == 0 or every part in old @cast() {
      part.booking != outcome.booking
        or ((old @fleas)[part.flea].next_jump() is some(jump)
          and part.booking.stunt().is_met_by(jump))
    }
  }

  // The audience never pays for a turn that wasn't completed.
  claim every outcome in result.outcomes {
    outcome.takings == 0 or every player in outcome.players {
      player.jump is some(jump) and jump.degrees >= 360 * outcome.booking.stunt().somersaults
    }
  }

  // Just the commissions that were running are played, and each is settled at most once. No letter
  // of a past day can be signed, so one that has ended never runs again.
  claim every outcome in result.outcomes { old @can_book(outcome.booking) }
  claim are_settled(old @commissions, @commissions, result)
  claim @renown == renown_after(old @renown, old @commissions, result)
  claim @appointed_on
    == if old @appointed_on is none and @renown >= 8 { some(@day) } else { old @appointed_on }

  // The next morning's letters are fair, and on the terms of its renown.
  claim @are_fair(@letters) and (@day >= 3 or @letters.is_empty())
  claim every letter in @letters { letter.rank == letters.rank_at(@renown) }

  cast = @cast()
  prove every part in cast {
    if @fleas[part.flea].is_primed_for(part.booking.stunt()) {
      @fleas[part.flea].next_jump() is some(jump) and part.booking.stunt().is_met_by(jump)
    }
  } by {
    flea.a_primed_flea_never_fails(@fleas[part.flea], part.booking.stunt())
  }

  performances = @perform(cast)
  bookings = @running_order(cast)
  outcomes = bookings.map(booking => @judge(booking, performances))

  // These two steps find each part's outcome for the prover, which is slow to do so by itself.
  prove every i, booking in bookings { outcomes[i].booking == booking }
  prove every part in cast {
    any outcome in outcomes { outcome.booking == part.booking }
  }

  prove every outcome in outcomes { has_its_cast(outcome, cast) } by {
    filtering_keeps_the_cast(cast, performances, outcome)
  }

  // Saying this of the performances spares the claims about each player a long search.
  prove every player in performances { is_next_jump(player, old @fleas) }
  proof one_part_means_one_place(cast, outcomes)
  show = @settle(outcomes)
  @note_premieres(show)
  @purse += show.takings()
  @sleep()
  show
}

// What counts on the night is a flea's body and energy then, and not what the records say.
fn Circus.perform(edit self, cast: [Part]) -> List<Performance> {
  proved require every part in cast { part.flea < @fleas.size }
  proved require casting.has_one_part_each(cast)
  claim result.size == cast.size
  claim every i, part in cast {
    result[i] == Performance {
      booking: part.booking,
      flea: part.flea,
      jump: old @fleas[part.flea].next_jump(),
    }
  }

  var performances = List<Performance>()
  for done, part in cast {
    // Nobody has two parts, so those who have yet to go on are as they were.
    invariant every i in done..cast.size { @fleas[cast[i].flea] == old @fleas[cast[i].flea] }

    jump = @fleas[part.flea].perform()
    performances.push(Performance { booking: part.booking, flea: part.flea, jump })
  }

  performances
}

// A booking is paid only if every one of its players brings it off. Only an act has a premiere.
fn Circus.judge(self, booking: Booking, performances: [Performance]) -> Outcome {
  claim result.booking == booking and every player in result.players { performances.has(player) }

  players = performances.filter(player => player.booking == booking)
  if not players.all(player => player.came_off()) {
    return Outcome { booking, players, takings: 0, is_premiere: false }
  }

  is_premiere = booking is :act(act) and @premiere_of(act) is none
  Outcome { booking, players, takings: @pay_for(booking), is_premiere }
}

fn Circus.note_premieres(edit self, show: Show) {
  claim identical(self, Circus { ..old self, premieres: @premieres })
  claim every act: Act {
    @has_staged(act)
      == (old @has_staged(act)
        or any outcome in show.outcomes { outcome.booking == :act(act) and outcome.is_premiere })
  }

  for outcome in show.outcomes {
    if not outcome.is_premiere { continue }
    :act(act) = outcome.booking else continue
    fleas = outcome.players.map(player => player.flea)
    @premieres.push(Premiere { act, day: show.day, fleas })
  }
}
