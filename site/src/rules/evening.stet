// The evening show: which acts are open, who is in them, and how they go.
part of circus

// The gate takes this much however the acts go, so a circus can always afford to breed again.
pub const gate_money = 10

// Every flea gets back this many drops overnight.
pub const nights_rest = 2

// The first time that an act came off.
pub data Premiere { act: Act, day: Size, fleas: List<FleaId> }

pub fn Circus.premiere_of(self, act: Act) -> Premiere? {
  @premieres.first_where(premiere => premiere.act == act)
}

spec fn Circus.has_staged(self, act: Act) -> Bool {
  any premiere in @premieres { premiere.act == act }
}

// A rare gene is discovered when a flea that has it first rehearses, and stays so after it retires.
pub fn Circus.has_discovered(self, gene: genes.Gene) -> Bool {
  @fleas.any(flea => flea.genome.copies(gene) > 0 and not flea.records.is_empty())
}

pub fn Circus.is_open(self, act: Act) -> Bool {
  claim if act.opening() is :by_rare_gene(gene) {
    result == any flea in @fleas { flea.genome.copies(gene) > 0 and flea.records.size > 0 }
  }

  claim if act == :dynasty { result == @has_staged(:triple) }

  match act.opening() {
    :from_the_start => true
    :by_rare_gene(gene) => @has_discovered(gene)
    :after_the_triple => @premiere_of(:triple) is not none
  }
}

// An act pays double until it has come off once.
pub fn Circus.fee_for(self, act: Act) -> Int {
  claim result == act.fee * if @has_staged(act) { 1 } else { 2 }

  if @premiere_of(act) is none { 2 * act.fee } else { act.fee }
}

// What a booking brings in if it comes off tonight.
pub fn Circus.pay_for(self, booking: Booking) -> Int {
  claim if booking is :act(act) {
    result == act.fee * if @has_staged(act) { 1 } else { 2 }
  }

  claim if booking is :commission(letter) { result == letter.rank.fee + letter.rank.deposit }

  match booking {
    :act(act) => @fee_for(act)
    :commission(letter) => letter.rank.fee + letter.rank.deposit
  }
}

pub fn Circus.can_book(self, booking: Booking) -> Bool {
  claim if booking is :act(act) { result == @is_open(act) }
  claim if booking is :commission(letter) { result == @commissions.has(letter) }

  match booking {
    :act(act) => @is_open(act)
    :commission(letter) => @commissions.has(letter)
  }
}

fn Circus.commissions_before(self, acts: [Act]) -> List<Booking> {
  claim every booking: Booking {
    result.has(booking) == match booking {
      :act(act) => acts.has(act)
      :commission(letter) => @commissions.has(letter)
    }
  }

  @commissions.map(letter => Booking.commission(letter)) + acts.map(act => Booking.act(act))
}

fn Circus.wanted_acts(self) -> List<Act> { @by_preference(Act.all.filter(act => @is_open(act))) }

// The ringmaster wants new acts first, and then the best paid.
fn Circus.by_preference(self, acts: [Act]) -> List<Act> {
  acts.sorted_by(act => (@premiere_of(act) is not none, -act.fee))
}

fn Circus.rehearsal_book(self) -> List<casting.Records> {
  // He's shown all the records of everyone in the troupe, and no others.
  claim result.size == @fleas.size
  claim every id, flea in @fleas {
    if flea.is_retired { result[id].is_empty() } else { result[id] == flea.records }
  }

  @fleas.map(flea => if flea.is_retired { List<Jump>() } else { flea.records })
}

pub fn Circus.cast(self) -> List<Part> {
  claim casting.has_one_part_each(result)
  claim every part in result {
    @is_in_troupe(part.flea)
      and any record in @fleas[part.flea].records { part.booking.stunt().is_met_by(record) }
  }

  claim every part in result {
    @can_book(part.booking) and casting.players_in(result, part.booking) == part.booking.players()
  }

  casting.cast(@commissions_before(@wanted_acts()), @rehearsal_book())
}

// A cast's running order, which opens with the commissions and saves the best act for last.
pub fn Circus.running_order(self, cast: [Part]) -> List<Booking> {
  claim every booking: Booking {
    result.has(booking)
      == ((booking is :act(_) or @can_book(booking))
        and any part in cast { part.booking == booking })
  }

  claim every later in 0..result.size {
    every earlier in 0..later { result[earlier] != result[later] }
  }

  @commissions_before(Act.all).filter(booking => cast.any(part => part.booking == booking))
}

// Of the levels of energy at which a flea has done its stunt, the cheapest to reach, and then the
// nearest to what it has now.
pub fn Circus.cue_for(self, part: Part) -> Effort {
  claim any record in @fleas[part.flea].records {
    record.energy == result and part.booking.stunt().is_met_by(record)
  }

  // No good record would take fewer drops to reach.
  claim every record in @fleas[part.flea].records {
    if part.booking.stunt().is_met_by(record) {
      result <= max(record.energy, @fleas[part.flea].energy)
    }
  }

  flea = @fleas[part.flea]
  good = flea.records.filter(jump => part.booking.stunt().is_met_by(jump)).map(jump => jump.energy)
  good.min_by(energy => (energy > flea.energy, (Int(energy) - flea.energy).abs()))
    else panic("a flea was cast without a record")
}

pub fn Circus.is_on_cue(self, part: Part) -> Bool {
  claim if result { @fleas[part.flea].is_primed_for(part.booking.stunt()) }

  @fleas[part.flea].energy == @cue_for(part)
}

// The price of the fewest drops that would bring a player to the energy of a good record.
spec fn least_price(part: Part, fleas: [Flea]) -> Int {
  flea = fleas.get(part.flea) else return 0
  good = flea.records.filter(jump => part.booking.stunt().is_met_by(jump))
  max((good.map(jump => Int(jump.energy)).min() else 0) - flea.energy, 0) * drop_price
}

spec fn least_price_of_booking(cast: [Part], booking: Booking, fleas: [Flea]) -> Int {
  cast.filter(part => part.booking == booking).sum(part => least_price(part, fleas))
}

pub fn Circus.price_of_cue(self, part: Part) -> Int {
  claim result == least_price(part, @fleas)

  max(Int(@cue_for(part)) - @fleas[part.flea].energy, 0) * drop_price
}

// What it costs to bring all of an act's players to their cues.
pub fn Circus.price_of_booking(self, cast: [Part], booking: Booking) -> Int {
  claim result == least_price_of_booking(cast, booking, @fleas)

  cast.filter(part => part.booking == booking).sum(part => @price_of_cue(part))
}

// Whether some act needs readying, and the purse can pay for it.
pub fn Circus.can_ready(self, cast: [Part]) -> Bool {
  cast.any(part => not @is_on_cue(part) and @price_of_booking(cast, part.booking) <= @purse)
}

// Each of the act's players is on the energy of a good record, so it can't fail.
spec fn Circus.is_sure_of(self, cast: [Part], booking: Booking) -> Bool {
  every part in cast {
    part.booking != booking or @fleas[part.flea].is_primed_for(booking.stunt())
  }
}

// All that the ringmaster goes by is the same in both.
spec fn has_same_books(one: Circus, other: Circus) -> Bool {
  one.premieres == other.premieres
    and one.commissions == other.commissions
    and one.fleas.size == other.fleas.size
    and every id, a in one.fleas {
      b = other.fleas[id]
      a.genome == b.genome and a.records == b.records and a.is_retired == b.is_retired
    }
}

proof fn same_books_give_the_same_cast(one: Circus, other: Circus) {
  require has_same_books(one, other)
  claim one.cast() == other.cast()

  proof filter_same(Act.all, act => one.is_open(act), act => other.is_open(act))
  prove one.wanted_acts() == other.wanted_acts()
  prove one.rehearsal_book() == other.rehearsal_book()
}

proof fn same_players_cost_the_same(cast: [Part], booking: Booking, one: [Flea], other: [Flea]) {
  require every part in cast {
    part.booking != booking or one.get(part.flea) == other.get(part.flea)
  }

  claim least_price_of_booking(cast, booking, one) == least_price_of_booking(cast, booking, other)
}

// Readies the cast an act at a time, since an act pays only if all its players bring it off. If the
// money won't stretch to them all, those that pay most tonight come first.
pub fn Circus.ready_the_cast(edit self) {
  claim @cast() == old @cast() and @purse <= old @purse

  // An act is left in doubt only if what's left in the purse couldn't make it sure.
  claim every part in old @cast() {
    @is_sure_of(old @cast(), part.booking)
      or @purse < least_price_of_booking(old @cast(), part.booking, old @fleas)
  }

  // No flea is fed or exercised for an act that's still left in doubt.
  claim every id, before in old @fleas {
    @fleas[id] == before
      or any part in old @cast() { part.flea == id and @is_sure_of(old @cast(), part.booking) }
  }

  cast = @cast()
  best_first = @running_order(cast).sorted_by(booking => -@pay_for(booking))

  // The running order leaves out only a commission that isn't running, and none of those is cast.
  prove every part in cast { best_first.has(part.booking) }
  for done, booking in best_first {
    invariant has_same_books(self, old self) and @purse <= old @purse
    invariant every i in 0..done {
      @is_sure_of(cast, best_first[i])
        or @purse < least_price_of_booking(cast, best_first[i], old @fleas)
    }

    invariant every id, before in old @fleas {
      @fleas[id] == before
        or any part in cast { part.flea == id and @is_sure_of(cast, part.booking) }
    }

    // An act that's still in doubt hasn't been touched, so it costs what it did at the start.
    prove @is_sure_of(cast, booking)
        or least_price_of_booking(cast, booking, @fleas)
          == least_price_of_booking(cast, booking, old @fleas) by {
      if not @is_sure_of(cast, booking) {
        same_players_cost_the_same(cast, booking, @fleas, old @fleas)
      }
    }

    if @price_of_booking(cast, booking) <= @purse { @ready_booking(cast, booking) }
  }

  proof same_books_give_the_same_cast(self, old self)
}

// Brings each of an act's players to its cue, with a meal or a turn on the treadmill.
fn Circus.ready_booking(edit self, cast: [Part], booking: Booking) {
  proved require every part in cast { part.flea < @fleas.size }
  proved require casting.has_one_part_each(cast)
  claim has_same_books(self, old self) and @is_sure_of(cast, booking)
  claim @purse == old @purse - least_price_of_booking(cast, booking, old @fleas)
    and @purse <= old @purse
  claim every id, before in old @fleas {
    @fleas[id] == before or cast.has(Part { booking, flea: id })
  }

  claim every other: Booking { @is_sure_of(cast, other) or not old @is_sure_of(cast, other) }

  @purse -= @price_of_booking(cast, booking)
  for done, part in cast {
    invariant @is_sure_of(cast[..done], booking)

    if part.booking != booking { continue }
    cue = @cue_for(part)
    @fleas[part.flea].set_energy(cue)
  }
}

// A player's jump is none if it was too tired to leave the floor.
pub data Performance { booking: Booking, flea: FleaId, jump: Jump? }

pub fn Performance.came_off(self) -> Bool {
  @jump is some(jump) and @booking.stunt().is_met_by(jump)
}

pub data Outcome { booking: Booking, players: List<Performance>, takings: Int, is_premiere: Bool }

pub fn Outcome.came_off(self) -> Bool {
  claim result == every player in @players {
    player.jump is some(jump) and player.booking.stunt().is_met_by(jump)
  }

  @players.all(player => player.came_off())
}

pub data Show { day: Size, outcomes: List<Outcome>, forfeits: List<Forfeit> = [] }

pub fn Show.takings(self) -> Int { gate_money + @outcomes.sum(outcome => outcome.takings) }

spec fn has_each_booking_once(outcomes: [Outcome]) -> Bool {
  every later in 0..outcomes.size {
    every earlier in 0..later { outcomes[earlier].booking != outcomes[later].booking }
  }
}

// No flea is in two of the acts, or in two places in one of them.
spec fn has_each_flea_once(outcomes: [Outcome]) -> Bool {
  every i, one in outcomes {
    every j, other in outcomes {
      every m, a in one.players {
        every n, b in other.players { a.flea != b.flea or (i == j and m == n) }
      }
    }
  }
}

// An act's players are just those who were cast for it.
spec fn has_its_cast(outcome: Outcome, cast: [Part]) -> Bool {
  outcome.players.size == casting.players_in(cast, outcome.booking)
    and (every player in outcome.players {
      player.booking == outcome.booking
        and cast.has(Part { booking: outcome.booking, flea: player.flea })
    })
    and (every part in cast {
      part.booking != outcome.booking or any player in outcome.players { player.flea == part.flea }
    })
    and (every later in 0..outcome.players.size {
      every earlier in 0..later { outcome.players[earlier].flea != outcome.players[later].flea }
    })
}

spec fn is_next_jump(player: Performance, fleas: [Flea]) -> Bool {
  player.flea < fleas.size and player.jump == fleas[player.flea].next_jump()
}

proof fn filtering_keeps_the_cast(cast: [Part], performances: [Performance], outcome: Outcome) {
  require casting.has_one_part_each(cast)
  require performances.size == cast.size
  require every i, part in cast {
    performances[i].booking == part.booking and performances[i].flea == part.flea
  }

  require outcome.players == performances.filter(player => player.booking == outcome.booking)
  claim has_its_cast(outcome, cast)
}

proof fn one_part_means_one_place(cast: [Part], outcomes: [Outcome]) {
  require casting.has_one_part_each(cast) and has_each_booking_once(outcomes)
  require every outcome in outcomes { has_its_cast(outcome, cast) }
  claim has_each_flea_once(outcomes)
}

// Plays the show, takes the money, and moves on to the next morning.
pub fn Circus.hold_show(edit self) -> Show {
  claim result.day == old @day
  claim @purse == old @purse + result.takings() and @day == old @day + 1
  claim @purse == old @purse + gate_money + result.outcomes.sum(outcome => outcome.takings)
  claim every outcome in result.outcomes {
    outcome.takings == if outcome.came_off() { old @pay_for(outcome.booking) } else { 0 }
  }

  // An act has its premiere when it first comes off, so it pays double only once.
  claim every act: Act {
    @has_staged(act)
      == (old @has_staged(act)
        or any outcome in result.outcomes { outcome.booking == :act(act) and outcome.came_off() })
  }

  // Each act that was cast is played once, by all of its cast and nobody else.
  claim every part in old @cast() {
    any outcome in result.outcomes { outcome.booking == part.booking }
  }

  claim has_each_booking_once(result.outcomes) and has_each_flea_once(result.outcomes)
  claim every outcome in result.outcomes {
    has_its_cast(outcome, old @cast()) and outcome.players.size == outcome.booking.players()
  }

  // Each player jumps as its own body and energy say.
  claim every outcome in result.outcomes {
    every player in outcome.players { is_next_jump(player, old @fleas) }
  }

  // The records can be trusted: a player on the energy of a good rehearsal never fails.
  claim every outcome in result.outcomes {
    every player in outcome.players {
      if (old @fleas).get(player.flea) is some(before)
          and before.is_primed_for(player.booking.stunt()) {
        player.came_off()
      }
    }
  }

  // The audience never pays for an act if anyone who was cast for it fails.
  claim every outcome in result.outcomes {
    outcome.takings == 0 or every part in old @cast() {
      part.booking != outcome.booking
        or ((old @fleas)[part.flea].next_jump() is some(jump)
          and part.booking.stunt().is_met_by(jump))
    }
  }

  // The audience never pays for a turn that wasn't completed.
  claim every outcome in result.outcomes {
    outcome.takings == 0 or every player in outcome.players {
      player.jump is some(jump) and jump.degrees >= 360 * outcome.booking.stunt().somersaults
    }
  }

  // Just the commissions that were running are played, and each is settled at most once. No letter
  // of a past day can be signed, so one that has ended never runs again.
  claim every outcome in result.outcomes { old @can_book(outcome.booking) }
  claim are_settled(old @commissions, @commissions, result)
  claim @renown == renown_after(old @renown, old @commissions, result)
  claim @appointed_on
    == if old @appointed_on is none and @renown >= 8 { some(@day) } else { old @appointed_on }

  // The next morning's letters are fair, and on the terms of its renown.
  claim @are_fair(@letters) and (@day >= 3 or @letters.is_empty())
  claim every letter in @letters { letter.rank == letters.rank_at(@renown) }

  cast = @cast()
  prove every part in cast {
    if @fleas[part.flea].is_primed_for(part.booking.stunt()) {
      @fleas[part.flea].next_jump() is some(jump) and part.booking.stunt().is_met_by(jump)
    }
  } by {
    flea.a_primed_flea_never_fails(@fleas[part.flea], part.booking.stunt())
  }

  performances = @perform(cast)
  bookings = @running_order(cast)
  outcomes = bookings.map(booking => @judge(booking, performances))

  // These two steps find each part's outcome for the prover, which is slow to do so by itself.
  prove every i, booking in bookings { outcomes[i].booking == booking }
  prove every part in cast {
    any outcome in outcomes { outcome.booking == part.booking }
  }

  prove every outcome in outcomes { has_its_cast(outcome, cast) } by {
    filtering_keeps_the_cast(cast, performances, outcome)
  }

  // Saying this of the performances spares the claims about each player a long search.
  prove every player in performances { is_next_jump(player, old @fleas) }
  proof one_part_means_one_place(cast, outcomes)
  show = @settle(outcomes)
  @note_premieres(show)
  @purse += show.takings()
  @sleep()
  show
}

// What counts on the night is a flea's body and energy then, and not what the records say.
fn Circus.perform(edit self, cast: [Part]) -> List<Performance> {
  proved require every part in cast { part.flea < @fleas.size }
  proved require casting.has_one_part_each(cast)
  claim result.size == cast.size
  claim every i, part in cast {
    result[i] == Performance {
      booking: part.booking,
      flea: part.flea,
      jump: old @fleas[part.flea].next_jump(),
    }
  }

  var performances = List<Performance>()
  for done, part in cast {
    // Nobody has two parts, so those who have yet to go on are as they were.
    invariant every i in done..cast.size { @fleas[cast[i].flea] == old @fleas[cast[i].flea] }

    jump = @fleas[part.flea].perform()
    performances.push(Performance { booking: part.booking, flea: part.flea, jump })
  }

  performances
}

// An act is paid only if every one of its players brings it off.
fn Circus.judge(self, booking: Booking, performances: [Performance]) -> Outcome {
  claim result.booking == booking and every player in result.players { performances.has(player) }

  players = performances.filter(player => player.booking == booking)
  if not players.all(player => player.came_off()) {
    return Outcome { booking, players, takings: 0, is_premiere: false }
  }

  is_premiere = booking is :act(act) and @premiere_of(act) is none
  Outcome { booking, players, takings: @pay_for(booking), is_premiere }
}

fn Circus.note_premieres(edit self, show: Show) {
  claim identical(self, Circus { ..old self, premieres: @premieres })
  claim every act: Act {
    @has_staged(act)
      == (old @has_staged(act)
        or any outcome in show.outcomes { outcome.booking == :act(act) and outcome.is_premiere })
  }

  for outcome in show.outcomes {
    if not outcome.is_premiere { continue }
    :act(act) = outcome.booking else continue
    fleas = outcome.players.map(player => player.flea)
    @premieres.push(Premiere { act, day: show.day, fleas })
  }
}

fn Circus.sleep(edit self) {
  proved require every commission in @commissions { @shows_left(commission) > 1 }
  claim @day == old @day + 1 and @purse == old @purse
  claim @are_fair(@letters) and (@day >= 3 or @letters.is_empty())
  claim every letter in @letters { letter.rank == letters.rank_at(@renown) }
  claim @appointed_on
    == if old @appointed_on is none and @renown >= 8 { some(@day) } else { old @appointed_on }
  claim every id, before in old @fleas { @fleas[id].energy == min(before.energy + 2, 5) }

  for edit flea in @fleas { flea.set_energy(min(flea.energy + nights_rest, full_energy)) }
  @letters = @tomorrows_letters()
  @day += 1
  if @renown >= royal_renown and @appointed_on is none { @appointed_on = @day }
  @clutches_today = 0
  @parents = []
}
