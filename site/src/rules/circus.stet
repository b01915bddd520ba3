// The whole game: the fleas, the purse and the calendar. This file has the troupe's daily care.
import json { Json }
import ./acts { Act }
import ./body { grow, most_practice }
import ./bookings { Booking }
import ./casting { Part }
import ./flea { Flea, FleaId, Origin }
import ./genes
import ./jump { Effort, Jump, full_energy, leap }
import ./letters { Letter }

part nursery, retirement, look_alikes, repertoire, bill, readying, show, night, commissions, score

pub const founders = 12
pub const starting_purse = 40

// Money is in pence, and this buys one drop of energy.
pub const drop_price = 1

pub type Circus {
  pub readonly seed: u32,
  pub readonly day: Size = 1,
  pub readonly purse: Size = starting_purse,

  // Every flea that there has been, including those that have retired.
  pub readonly fleas: List<Flea>,
  pub readonly clutches_today: Size = 0,
  pub readonly premieres: List<Premiere> = [],

  // The fleas that the owner has picked for the next clutch.
  pub readonly parents: List<FleaId> = [],

  // This morning's letters that haven't been signed, and the commissions that are running, which
  // are letters too, in the order that they were signed.
  pub readonly letters: List<Letter> = [],
  pub readonly commissions: List<Letter> = [],
  pub readonly renown: Size = 0,

  // The day of the Royal Appointment.
  pub readonly appointed_on: Size? = none,
}
  claim @fleas.size >= founders
  claim every id, flea in @fleas { flea.id == id }
  claim every flea in @fleas {
    if flea.origin is :child(a, b) { a < flea.id and b < flea.id }
  }

  // Nothing that the owner does changes what any flea passes on, or the luck of the next clutch.
  claim every method {
    @seed == old @seed
      and @fleas.size >= old @fleas.size
      and every id, before in old @fleas { @fleas[id].genome == before.genome }
  }

  // An act that has opened never shuts again, whoever retires.
  claim every method {
    every act: Act { @is_open(act) or not old @is_open(act) }
  }

  // Only a show can give an act its premiere, and nothing takes one away.
  claim every method except [hold_show, note_premieres] { @premieres == old @premieres }

  // Records and practice come of rehearsal alone, so neither a show nor a meal adds to them.
  claim every method except [rehearse] {
    every id, before in old @fleas {
      @fleas[id].records == before.records and @fleas[id].practice == before.practice
    }
  }

  // A picked parent never retires, and stays picked until the owner says otherwise or the day ends.
  claim every id in @parents { id < @fleas.size and not @fleas[id].is_retired }
  claim every method except [set_parent, hold_show, sleep] { @parents == old @parents }

  // A flea leaves only to make room for a newcomer, or as a spare look-alike.
  claim every method except [breed, hire_stray, retire_look_alikes, retire] {
    every id, before in old @fleas { @fleas[id].is_retired == before.is_retired }
  }

  // Only the owner's word keeps or unkeeps a flea that has already joined.
  claim every method except [set_kept] {
    every id, before in old @fleas { @fleas[id].is_kept == before.is_kept }
  }

  // A flea that's kept never retires.
  claim every method {
    every id, before in old @fleas {
      if before.is_kept { @fleas[id].is_retired == before.is_retired }
    }
  }

  // No commission outlasts its fifth show.
  claim @commissions.size <= most_commissions and @letters.size <= letters.letters_a_morning
  claim every commission in @commissions { commission.day <= @day < commission.day + 5 }

  // No letter can be signed twice, or after its day.
  // allow(slow-guard): the claim above keeps both lists short.
  claim are_distinct(@commissions)
    and are_distinct(@letters)
    and every letter in @letters { letter.day == @day and not @commissions.has(letter) }

  // Only the morning brings letters, and only a show ends a commission or changes renown.
  claim every method except [sign, hold_show, sleep] { @letters == old @letters }
  claim every method except [sign, hold_show, settle] { @commissions == old @commissions }
  claim every method except [hold_show, settle] { @renown == old @renown }

  // Only a night moves the calendar or brings the Royal Appointment, which is for good.
  claim every method except [hold_show, sleep] {
    @day == old @day and @appointed_on == old @appointed_on
  }
  claim every method {
    old @appointed_on is none or @appointed_on == old @appointed_on
  }

pub Circus is Json

pub fn Circus.new(seed: u32) -> Circus {
  claim result.fleas.size == 12
  claim every flea in result.fleas { flea.genome.is_ordinary() }

  fleas = List.filled_by(founders, id => Flea(id, genes.ordinary(luck(seed, id)), :founder, 1, 1))
  Circus { seed, fleas }
}

// The throw of the dice that a flea is born with. It depends on nothing that the owner can do, so
// there's no use in reloading the page.
fn luck(seed: u32, id: FleaId) -> Int { Int(seed) * 1_000_000 + id }

pub fn Circus.troupe(self) -> List<Flea> { @fleas.filter(flea => not flea.is_retired) }

pub fn Circus.is_in_troupe(self, id: FleaId) -> Bool {
  id < @fleas.size and not @fleas[id].is_retired
}

// A jump, and who made it.
pub data Attempt { flea: FleaId, jump: Jump }

spec fn jumps_by(attempts: [Attempt], id: FleaId) -> Int {
  attempts.count(attempt => attempt.flea == id)
}

// Each attempt is the jump of a flea's body and energy at that moment. Since the rehearsal began,
// it has lost a drop and gained a point of practice for each of its earlier jumps.
spec fn are_true_jumps(attempts: [Attempt], fleas: [Flea]) -> Bool {
  every i, attempt in attempts {
    attempt.flea < fleas.size
      and is_true_jump(attempt.jump, fleas[attempt.flea], jumps_by(attempts[..i], attempt.flea))
  }
}

spec fn is_true_jump(jump: Jump, flea: Flea, earlier: Int) -> Bool {
  earlier >= 0
    and jump.energy == flea.energy - earlier
    and jump == leap(grow(flea.genome, min(flea.practice + earlier, most_practice)), jump.energy)
}

spec fn has_rehearsed_times(now: Flea, before: Flea, jumps: Int) -> Bool {
  now.energy == before.energy - jumps
    and now.practice == min(before.practice + jumps, most_practice)
    and now.is_retired == before.is_retired
    and (jumps > 0 or now == before)
}

// Each of these fleas jumps once, unless it's spent.
pub fn Circus.rehearse(edit self, ids: [FleaId]) -> List<Attempt> {
  claim @purse == old @purse and @fleas.size == old @fleas.size
  claim are_true_jumps(result, old @fleas)
  claim every attempt in result { @fleas[attempt.flea].records.has(attempt.jump) }

  // A flea in the troupe jumps as often as it's asked, until it's spent, and no other flea changes.
  claim every id, before in old @fleas {
    asked = if before.is_retired { 0 } else { ids.count(it => it == id) }
    jumps_by(result, id) == min(asked, before.energy)
      and has_rehearsed_times(@fleas[id], before, jumps_by(result, id))
  }

  var attempts = List<Attempt>()
  for id in ids {
    invariant every other, before in old @fleas {
      has_rehearsed_times(@fleas[other], before, jumps_by(attempts, other))
    }

    if not @is_in_troupe(id) { continue }
    jump = @fleas[id].rehearse() else continue
    attempts.push(Attempt { flea: id, jump })
  }

  attempts
}

// Gives a flea one drop, if it has room for one and the purse can pay.
pub fn Circus.feed(edit self, id: FleaId) -> ignorable Bool {
  claim if result {
    @purse == old @purse - drop_price and @fleas[id].energy == old @fleas[id].energy + 1
  } else {
    identical(self, old self)
  }

  if not @is_in_troupe(id) or @fleas[id].energy == full_energy or @purse < drop_price {
    return false
  }

  @purse -= drop_price
  @fleas[id].set_energy(@fleas[id].energy + 1)
  true
}

pub fn Circus.feast_price(self) -> Int {
  @troupe().sum(flea => (full_energy - flea.energy) * drop_price)
}

// Fills up the whole troupe. If the money runs out, the hungriest have been fed first.
pub fn Circus.feast(edit self) {
  for level in 0..full_energy {
    for id in 0..@fleas.size {
      if @fleas[id].energy == level { @feed(id) }
    }
  }
}

pub fn Circus.set_kept(edit self, id: FleaId, is_kept: Bool) {
  claim every other, before in old @fleas {
    @fleas[other].is_kept
      == if other == id and not before.is_retired { is_kept } else { before.is_kept }
  }

  if @is_in_troupe(id) { @fleas[id].is_kept = is_kept }
}
