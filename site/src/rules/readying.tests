import ../helpers { Drops, all_stars, circus_of }

test "a cue is the cheapest energy with a good record, and the nearest of those that are free" {
  var circus = circus_of([genes.Genome {}.with_copies(:tuck, 1)])
  part = Part { booking: :act(:parade), flea: 0 }
  for drops in [5, 3] {
    circus.fleas[0].set_energy(drops)
    expect part.booking.stunt().is_met_by(circus.rehearse([0])[0].jump)
  }

  var cues = List<Int>()
  for drops in 0..=5 {
    circus.fleas[0].set_energy(drops)
    cues.push(circus.cue_for(part))
  }

  expect cues == [3, 3, 3, 3, 3, 5]
}

fn takings_by_act(edit circus: Circus) -> List<(Booking, Int)> {
  circus.hold_show().outcomes.map(outcome => (outcome.booking, outcome.takings))
}

test "the last penny readies an act that it can pay for, and not half of a better one" {
  var circus = circus_of(all_stars, purse: 1)
  _ = circus.rehearse([3, 4, 5])
  circus.ready_the_cast()
  expect takings_by_act(edit circus) == [(:act(:moon), 120), (:act(:wheels), 0)]
}

test "the last penny goes to the act that pays most tonight, which may be a premiere" {
  var circus = circus_of(all_stars, purse: 1)
  circus.premieres = [Act.double, :triple].map(act => Premiere { act, day: 1, fleas: [0] })
  _ = circus.rehearse([0, 5])
  circus.ready_the_cast()
  expect takings_by_act(edit circus) == [(:act(:moon), 120), (:act(:triple), 0)]
}

// It sticks a double on five drops or on one, and on nothing in between.
const in_and_out = genes.Genome { counts: [2, 0, 1, 0, 2, 0, 1, 2, 1, 2, 1, 0] }

test "with no money, a player is exercised down to a good record that's further off" {
  var circus = circus_of([in_and_out], purse: 4)
  _ = circus.rehearse([0, 0, 0, 0, 0])
  circus.feast()
  expect circus.purse == 0 and circus.fleas[0].energy == 4
  circus.ready_the_cast()
  expect takings_by_act(edit circus) == [(:act(:double), 80)]
}

fn drops_fed(before: Circus, after: Circus, players: [Part]) -> Int {
  players.sum(part => max(after.fleas[part.flea].energy - before.fleas[part.flea].energy, 0))
}

// The fewest drops that would bring each player to a good record.
fn drops_needed(circus: Circus, players: [Part]) -> Int {
  players.sum(part => {
    flea = circus.fleas[part.flea]
    good = flea.records.filter(jump => part.booking.stunt().is_met_by(jump))
    good.map(jump => max(Int(jump.energy) - flea.energy, 0)).min() else panic("it has no record")
  })
}

test "readying pays a penny a drop, and no act goes short for one that pays less tonight" (
  rehearsals: [Drops; 12],
  energies: [Drops; 12],
  is_staged: [Bool; 12],
  purse: Drops,
) {
  var circus = circus_of(all_stars + [in_and_out], purse: purse)
  for id in 0..12 {
    _ = circus.rehearse(List.filled(rehearsals[id], id))
    circus.fleas[id].set_energy(energies[id])
    if is_staged[id] {
      circus.premieres.push(Premiere { act: Act.all[id], day: 1, fleas: [] })
    }
  }

  (before, cast) = (copy circus, circus.cast())
  circus.ready_the_cast()
  expect before.purse - circus.purse == drops_fed(before, circus, cast)
  for booking in before.running_order(cast) {
    players = cast.filter(part => part.booking == booking)
    lesser = cast.filter(part => before.pay_for(part.booking) < before.pay_for(booking))
    if players.all(part => circus.is_on_cue(part)) {
      expect drops_fed(before, circus, players) == drops_needed(before, players)
    } else {
      expect drops_fed(before, circus, players) == 0
      expect drops_needed(before, players) > circus.purse + drops_fed(before, circus, lesser)
    }
  }
}
