import ./genes { Gene, Genome }
import ./letters { Rank }
import ../helpers { all_stars, circus_of, ids_retired, tumbler, with_patrons }

fn carrying(rarities: [Gene]) -> Genome {
  var genome = Genome {}
  for gene in rarities { genome = genome.with_copies(gene, 1) }
  genome
}

test "a flea that hatched today can't be either parent, and is a generation above its younger one" {
  (first, second) = each((0, 12), (12, 0))
  var circus = circus_of([], purse: 99)
  circus.breed(0, 1)
  expect circus.breed(first, second) fails Refusal.too_young(12)
  _ = circus.hold_show()
  circus.breed(first, second)
  expect circus.fleas[16].generation == 3
}

test "a newcomer is kept if any one of its rare genes is in no kept flea" {
  var circus = circus_of([carrying([:amber]), carrying([:comet])])
  circus.set_kept(0, true)
  kept = [carrying([]), carrying([:amber]), carrying([:comet]), carrying([:amber, :comet])].map(
    genome => circus.newcomer(genome, :stray, 1).is_kept
  )
  expect kept == [false, false, true, true]
}

test "a stray brings back a rare gene that has retired" {
  var circus = circus_of([carrying([:amber]), carrying([:pillbug])], purse: 90)
  circus.fleas[0].is_retired = true
  circus.hire_stray()
  expect genes.rare_genes.map(gene => Int(circus.fleas[12].genome.copies(gene))) == [1, 0, 0, 0]
}

// Who has to go, found one at a time: the oldest that has no part tonight and no record that passes
// a running commission, or else the oldest.
fn leavers_by_hand(circus: Circus, newcomers: Int, parents: [FleaId]) -> List<FleaId>? {
  players = circus.cast().map(part => part.flea)
  var awaited = List<FleaId>()
  for commission in circus.commissions {
    for flea in circus.fleas {
      if flea.records.any(jump => commission.stunt().is_met_by(jump)) { awaited.push(flea.id) }
    }
  }

  var staying = circus.fleas.filter(flea => not flea.is_retired).map(flea => flea.id)
  var leavers = List<FleaId>()
  while staying.size + newcomers > 24 {
    free = staying.filter(id => not circus.fleas[id].is_kept and not parents.has(id))
    leaver =
      free.first_where(id => not players.has(id) and not awaited.has(id)) else try free.first()
    staying.retain(id => id != leaver)
    leavers.push(leaver)
  }

  leavers
}

type Bed = Int where 0 <= it < 20

test "a clutch or a stray retires the same fleas as a plain search, whoever is kept or cast" (
  free: List<Bed>,
  rehearsed: List<Bed>,
  strays: Bed,
  first: Bed,
  second: Bed,
  is_clutch: Bool,
) {
  var circus = circus_of(all_stars, purse: 1000)
  for _ in 0..2 { circus.breed(9, 10) }
  for _ in 0..strays % 5 { circus.hire_stray() }
  _ = circus.hold_show()
  _ = circus.rehearse(rehearsed.map(id => FleaId(id)))
  for id in 0..20 { circus.set_kept(id, not free.has(id)) }

  expect_a_plain_search(circus, first, second, is_clutch)
}

// A letter for one somersault, with its bands about a flea's most tired jump.
data Order { flea: Bed, rank: Rank, is_signed: Bool }

// A plain flea can't turn a somersault, and the others turn theirs at different heights.
table Build | genome: Genome {
  plain     | Genome {}
  tumbler   | tumbler
  vaulter   | tumbler.with_copies(:brawn, 1)
}

test "and so it does whichever fleas the commissions and the unsigned letters ask for" (
  builds: [Build; 20],
  rehearsed: List<Bed>,
  kept: List<Bed>,
  orders: [Order; 2],
  first: Bed,
  second: Bed,
  is_clutch: Bool,
) {
  var circus = circus_of(builds.map(build => build.genome) + List.filled(4, Genome {}), purse: 90)
  _ = circus.rehearse(rehearsed.map(id => FleaId(id)) + orders.map(order => FleaId(order.flea)))
  for id in kept { circus.set_kept(id, true) }

  var letters = List<Letter>(), commissions = List<Letter>()
  for i, order in orders {
    jump = circus.fleas[order.flea].records.last() else continue
    letter = Letter {
      day: 3,
      patron: "Patron {i}",
      rank: order.rank,
      somersaults: 1,
      height: jump.height / 10,
      distance: jump.distance / 10,
    }

    if order.is_signed { commissions.push(letter) } else { letters.push(letter) }
  }

  expect_a_plain_search(
    with_patrons(circus, 3, letters: letters, commissions: commissions),
    first,
    second,
    is_clutch,
  )
}

fn expect_a_plain_search(before: Circus, first: Bed, second: Bed, is_clutch: Bool) {
  var circus = copy before
  parents: List<FleaId> = [first, if second == first { (first + 1) % 20 } else { second }]
  if not is_clutch {
    for id in parents { circus.set_parent(id, true) }
  }

  leavers = leavers_by_hand(circus, if is_clutch { 4 } else { 1 }, parents)
  {
    if is_clutch { circus.breed(parents[0], parents[1]) } else { circus.hire_stray() }
  } catch why {
    expect why == :no_room and leavers is none
    return
  }

  expect leavers.map(ids => ids.sorted()) == ids_retired(circus)
}
