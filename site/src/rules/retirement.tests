import ./genes { Genome }
import ./letters { Rank }
import ../helpers {
  all_stars, circus_of, engaged, ids_in_troupe, ids_retired, letter_for, low_spinner, springy,
  tumbler, with_patrons,
}

fn full_house() -> Circus {
  var circus = rich()
  for _ in 0..3 { circus.breed(0, 1) }
  Circus { ..circus, day: 2, clutches_today: 0 }
}

test "the oldest make room, but not the parents or the kept" {
  var circus = full_house()
  circus.set_kept(1, true)
  expect circus.clutch_terms(0, 3) == Terms { price: 10, leavers: [2, 4, 5, 6] }
  circus.breed(0, 3)
  expect ids_in_troupe(circus)[..4] == [0, 1, 3, 7] and circus.troupe().size == 24
  expect circus.breed(0, 2) fails Refusal.needs_two
  expect not circus.feed(2) and circus.rehearse([2]) == []
}

test "there's no room if too many are kept" {
  var circus = full_house()
  for id in 0..24 { circus.set_kept(id, id > 4) }
  expect circus.breed(0, 1) fails Refusal.no_room
}

test "a stray takes neither parent's bed, even if it's the last that's free" {
  var circus = full_house()
  expect circus.stray_terms().leavers == [0]
  for id in [1, 0] { circus.set_parent(id, true) }
  expect circus.stray_terms().leavers == [2]
  for id in 2..24 { circus.set_kept(id, true) }
  expect circus.hire_stray() fails Refusal.no_room
  circus.set_parent(1, false)
  circus.hire_stray()
  expect ids_in_troupe(circus)[..2] == [0, 2]
}

test "tonight's cast are the last to retire" {
  var circus = circus_of([springy], purse: 1000)
  for _ in 0..3 { circus.breed(1, 2) }
  circus = Circus { ..circus, clutches_today: 0 }
  _ = circus.rehearse([0])
  expect circus.clutch_terms(1, 2).leavers == [3, 4, 5, 6]
}

test "a commission's players are among the last to retire" {
  var circus = engaged([low_spinner], 3, [letter_for(low_spinner, 3)], purse: 200)
  for _ in 0..3 { circus.breed(1, 2) }
  expect circus.cast()[0].booking is :commission(_) and circus.stray_terms().leavers == [1]
}

// Who has to go, found one at a time: the oldest that has no part tonight and no record that passes
// a running commission, or else the oldest.
fn leavers_by_hand(circus: Circus, newcomers: Int, parents: [FleaId]) -> List<FleaId>? {
  players = circus.cast().map(part => part.flea)
  var awaited = List<FleaId>()
  for commission in circus.commissions {
    for flea in circus.fleas {
      if flea.records.any(jump => commission.stunt().is_met_by(jump)) { awaited.push(flea.id) }
    }
  }

  var staying = circus.fleas.filter(flea => not flea.is_retired).map(flea => flea.id)
  var leavers = List<FleaId>()
  while staying.size + newcomers > 24 {
    free = staying.filter(id => not circus.fleas[id].is_kept and not parents.has(id))
    leaver =
      free.first_where(id => not players.has(id) and not awaited.has(id)) else try free.first()
    staying.retain(id => id != leaver)
    leavers.push(leaver)
  }

  leavers
}

type Bed = Int where 0 <= it < 20

test "a clutch or a stray retires the same fleas as a plain search, whoever is kept or cast" (
  free: List<Bed>,
  rehearsed: List<Bed>,
  strays: Bed,
  first: Bed,
  second: Bed,
  is_clutch: Bool,
) {
  var circus = circus_of(all_stars, purse: 1000)
  for _ in 0..2 { circus.breed(9, 10) }
  for _ in 0..strays % 5 { circus.hire_stray() }
  _ = circus.hold_show()
  _ = circus.rehearse(rehearsed.map(id => FleaId(id)))
  for id in 0..20 { circus.set_kept(id, not free.has(id)) }

  expect_a_plain_search(circus, first, second, is_clutch)
}

// A letter for one somersault, with its bands about a flea's most tired jump.
data Order { flea: Bed, rank: Rank, is_signed: Bool }

// A plain flea can't turn a somersault, and the others turn theirs at different heights.
table Build | genome: Genome {
  plain     | Genome {}
  tumbler   | tumbler
  vaulter   | tumbler.with_copies(:brawn, 1)
}

test "a clutch or a stray retires the same fleas as a plain search, whatever the patrons ask for" (
  builds: [Build; 20],
  rehearsed: List<Bed>,
  kept: List<Bed>,
  orders: [Order; 2],
  first: Bed,
  second: Bed,
  is_clutch: Bool,
) {
  var circus = circus_of(builds.map(build => build.genome) + List.filled(4, Genome {}), purse: 90)
  _ = circus.rehearse(rehearsed.map(id => FleaId(id)) + orders.map(order => FleaId(order.flea)))
  for id in kept { circus.set_kept(id, true) }

  var letters = List<Letter>(), commissions = List<Letter>()
  for i, order in orders {
    jump = circus.fleas[order.flea].records.last() else continue
    letter = Letter {
      day: 3,
      patron: "Patron {i}",
      rank: order.rank,
      somersaults: 1,
      height: jump.height / 10,
      distance: jump.distance / 10,
    }

    if order.is_signed { commissions.push(letter) } else { letters.push(letter) }
  }

  expect_a_plain_search(
    with_patrons(circus, 3, letters: letters, commissions: commissions),
    first,
    second,
    is_clutch,
  )
}

fn expect_a_plain_search(before: Circus, first: Bed, second: Bed, is_clutch: Bool) {
  var circus = copy before
  parents: List<FleaId> = [first, if second == first { (first + 1) % 20 } else { second }]
  if not is_clutch {
    for id in parents { circus.set_parent(id, true) }
  }

  leavers = leavers_by_hand(circus, if is_clutch { 4 } else { 1 }, parents)
  {
    if is_clutch { circus.breed(parents[0], parents[1]) } else { circus.hire_stray() }
  } catch why {
    expect why == :no_room and leavers is none
    return
  }

  expect leavers.map(ids => ids.sorted()) == ids_retired(circus)
}
