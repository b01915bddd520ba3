import ./aim
import ./forecast { able_in_100 }
import ../helpers {
  channel_crosser, circus_of, engaged, ids_in_troupe, letter_for, low_spinner, pinhead_lander,
  springy, triple_turner, village_double, with_patrons,
}

fn on_day(day: Int, seed: u32 = 1) -> Circus {
  var circus = Circus(seed)
  while circus.day < day { _ = circus.hold_show() }
  circus
}

fn orders(circus: Circus) -> List<(Int, Int, Int)> {
  circus.letters.map(it => (Int(it.somersaults), Int(it.height), Int(it.distance)))
}

test "three Village letters come from day 3, and nothing done that day changes them" (seed: u32) {
  expect on_day(1, seed: seed).letters == [] and on_day(2, seed: seed).letters == []
  var circus = on_day(3, seed: seed)
  morning = copy circus.letters
  expect morning.map(letter => letter.rank) == [:village, :village, :village]
  _ = circus.rehearse(ids_in_troupe(circus))
  circus.breed(0, 1)
  expect json.try_decode<Circus>(json.encode(circus))?.letters == morning
}

test "each day and each game has its own letters" {
  mornings = [on_day(3), on_day(4), on_day(5), on_day(3, seed: 2), on_day(4, seed: 2)]
  expect Set.of(mornings.map(circus => orders(circus))).size == 5
}

test "the patrons know of a rare gene only once it has rehearsed" {
  var circus = circus_of([genes.Genome {}.with_copies(:comet, 1)])
  expect circus.known_genes().size == 8
  _ = circus.rehearse([0])
  expect circus.known_genes().size == 9 and circus.known_genes().has(:comet)
}

test "signing pays the deposit, and starts a commission with five shows left" {
  purse = each(55, 20)
  var circus = Circus { ..on_day(3), purse }
  [first, second, third] = copy circus.letters else panic("there aren't three letters")
  circus.sign(second)
  expect circus.purse == purse - 20 and circus.letters == [first, third]
  expect circus.commissions == [second] and circus.shows_left(second) == 5
  expect circus.sign(second) fails Obstacle.letter_gone
}

test "signing is refused with 19p, with two commissions running, and the day after" {
  var poor = Circus { ..on_day(3), purse: 19 }, busy = Circus { ..on_day(3), purse: 540 }
  three = copy poor.letters
  expect poor.sign(three[0]) fails Obstacle.short_purse
  busy.sign(three[2])
  busy.sign(three[0])
  expect busy.purse == 500 and busy.commissions == [three[2], three[0]]
  expect busy.sign(three[1]) fails Obstacle.two_running
  _ = poor.hold_show()
  expect poor.sign(three[1]) fails Obstacle.letter_gone
}

test "a Town commission that's never cast is forfeited with its fifth show" {
  town = Letter { ..village_double, day: 10, rank: :town }
  var circus = with_patrons(circus_of([], purse: 150), 10, letters: [town], renown: 2)
  circus.sign(town)
  for left in [4, 3, 2, 1] {
    expect circus.hold_show().forfeits == [] and circus.shows_left(town) == left
    expect circus.letters.map(letter => letter.rank) == [:town, :town, :town]
  }

  expect circus.day == 14 and circus.purse == 40
  expect circus.hold_show().forfeits == [Forfeit { commission: town, costs_renown: true }]
  expect circus.purse == 50 and circus.commissions == [] and circus.renown == 1
  expect circus.letters.map(letter => letter.rank) == [:village, :village, :village]
}

test "two forfeits cost only the renown that there is" {
  commissions = [village_double, Letter { ..village_double, height: 20 }]
  var circus = with_patrons(circus_of([]), 7, commissions: commissions, renown: 1)
  expect circus.hold_show().forfeits.map(it => it.costs_renown) == [true, false]
  expect circus.renown == 0
}

fn readied_show(edit circus: Circus) -> Show {
  circus.ready_the_cast()
  circus.hold_show()
}

fn pay_of(show: Show, commission: Letter) -> Int? {
  show.outcomes.first_where(it => it.booking == :commission(commission))?.takings
}

fn cast_for(circus: Circus, booking: Booking) -> List<Int> {
  circus.cast().filter(part => part.booking == booking).map(part => Int(part.flea)).sorted()
}

test "a commission takes Pip from The Double, and one of the bill's four places" {
  village = letter_for(low_spinner, 3)
  var circus = engaged([low_spinner, pinhead_lander, channel_crosser, springy], 3, [village])
  expect circus.troupe().count(flea => casting.has_rehearsed(flea.records, :act(:double))) == 1
  var without_pip = Circus { ..circus, commissions: [] }
  without_pip.fleas[0].is_retired = true
  expect without_pip.running_order(without_pip.cast()).size == 4

  expect cast_for(circus, :commission(village)) == [0]
  expect circus.running_order(circus.cast())
    == [:commission(village), :act(:bell), :act(:pinhead), :act(:channel)]
  expect readied_show(edit circus).takings() == 10 + 100 + 40 + 100 + 130
  expect circus.renown == 1 and circus.commissions == [] and cast_for(circus, :act(:double)) == [0]
}

test "of two commissions for one flea, the first that was signed has it, whatever it pays" {
  first = letter_for(low_spinner, 3, patron: "Mrs. Apple")
  second = letter_for(low_spinner, 3, rank: :town)
  circus = engaged([low_spinner, low_spinner], 3, [first, second])
  expect cast_for(circus, :commission(first)).size == 1
    and cast_for(circus, :commission(second)) == []
  reversed = Circus { ..circus, commissions: [second, first] }
  expect cast_for(reversed, :commission(first)) == []
    and cast_for(reversed, :commission(second)) == [0, 1]
}

test "a Town commission isn't cast with one flea, and with two it pays 450p in its last show" {
  town = letter_for(low_spinner, 10, rank: :town)
  var short = engaged([low_spinner], 14, [town], renown: 2)
  show = readied_show(edit short)
  expect pay_of(show, town) is none and show.forfeits.size == 1 and short.renown == 1

  var full = engaged([low_spinner, low_spinner], 14, [town], renown: 2)
  paid = readied_show(edit full)
  expect pay_of(paid, town) == 450 and paid.forfeits == [] and full.renown == 3
}

test "after a flop a commission is tried again, and a flop in its fifth show forfeits it" {
  village = letter_for(low_spinner, 3)
  var circus = engaged([low_spinner], each(6, 7), [village])
  circus.fleas[0].set_energy(0)
  show = circus.hold_show()
  expect pay_of(show, village) == 0 and show.forfeits.size == (if show.day == 7 { 1 } else { 0 })
  expect pay_of(readied_show(edit circus), village)
    == (if show.day == 7 { none } else { some(100) })
}

test "a night's gain counts before its loss, and 8 renown in between earns no appointment" {
  (renown, met) = (each(0, 7), letter_for(low_spinner, 5))
  var circus = engaged([low_spinner], 7, [village_double, met], renown: renown)
  show = readied_show(edit circus)
  expect pay_of(show, met) == 100 and circus.renown == renown and circus.appointed_on is none
  expect show.forfeits == [Forfeit { commission: village_double, costs_renown: true }]
}

test "the Royal Appointment dates from the first morning with 8 renown, and outlasts a loss" {
  unmet = Letter { ..village_double, day: 30 }
  var circus = engaged([low_spinner], 30, [unmet, letter_for(low_spinner, 30)], renown: 7)
  _ = readied_show(edit circus)
  expect circus.renown == 8 and circus.appointed_on == 31
  for _ in 0..4 { _ = circus.hold_show() }
  expect circus.renown == 7 and circus.appointed_on == 31
}

test "a Court commission for triples pays 3,000p, and is no premiere of The Triple" {
  court = letter_for(triple_turner, 3, rank: :court)
  var circus = engaged(List.filled(3, triple_turner), 3, [court], renown: 5)
  show = readied_show(edit circus)
  expect pay_of(show, court) == 3000 and not show.outcomes[0].is_premiere
  expect circus.premiere_of(:triple) is none and circus.pay_for(:act(:triple)) == 200
  expect not circus.is_open(:dynasty)
}

test "the last penny readies a Village commission before an act that pays 100p or less" {
  (rival, drops) = each((pinhead_lander, 5), (channel_crosser, 4))
  village = letter_for(low_spinner, 3)
  var circus = engaged([low_spinner, rival], 3, [village], purse: 1)

  // Angel on a Pinhead pays 100p tonight, and The Channel Crossing 130p.
  circus.ready_the_cast()
  expect circus.fleas[0].energy == drops
}

// The pair whose children are likeliest to meet a letter, of the six fleas that come nearest to it.
fn best_pair(circus: Circus, letter: Letter) -> (Int, FleaId, FleaId) {
  stunt = letter.stunt()
  six = circus.troupe()
    .sorted_by(flea => {
      flea.records.map(jump => aim.misses(stunt, jump).sum(miss => miss.by)).min() else 9999
    })[..6]

  pairs = List.filled_by(5, i => {
    (able_in_100(six[0].genome, six[i + 1].genome, stunt), six[0].id, six[i + 1].id)
  })

  pairs.max_by(pair => pair.0) else panic("there are no pairs")
}

// An owner who signs the likeliest letter, breeds for it, and tries every flea at every energy.
fn work_for_patrons(edit circus: Circus) {
  if circus.letters.max_by(letter => best_pair(circus, letter).0) is some(letter) {
    _ = circus.sign(copy letter) catch _ {}
  }

  for letter in copy circus.commissions {
    (_, first, second) = best_pair(circus, letter)
    _ = circus.breed(first, second) catch _ {}
  }

  for _ in 0..5 {
    _ = circus.rehearse(circus.troupe().filter(flea => flea.records.size < 5).map(flea => flea.id))
  }

  circus.ready_the_cast()
}

test "over whole games, the commissions and renown agree with a plain ledger" {
  set_time_limit(120s)
  var circus = Circus(u32(each(1..4)))

  // Each running commission, with the shows that it has had.
  var ledger = List<(Letter, Int)>(), renown = 0, paid = 0, lost = 0
  for _ in 0..30 {
    morning = copy circus.letters
    work_for_patrons(edit circus)
    ledger += morning.filter(letter => not circus.letters.has(letter)).map(letter => (letter, 0))
    show = circus.hold_show()
    players = show.outcomes.flat_map(outcome => outcome.players.map(player => player.flea))
    expect show.outcomes.size <= 4 and Set.of(players).size == players.size

    won = ledger.count(
      ((letter, _)) => pay_of(show, letter) == letter.rank.fee + letter.rank.deposit
    )
    ledger = ledger
      .filter(((letter, _)) => (pay_of(show, letter) else 0) == 0)
      .map(((letter, shows)) => (letter, shows + 1))
    lapsed = ledger.filter(entry => entry.1 == 5).map(entry => entry.0)
    ledger.retain(entry => entry.1 < 5)
    (renown, paid, lost) = (max(renown + won - lapsed.size, 0), paid + won, lost + lapsed.size)
    expect show.forfeits.map(forfeit => forfeit.commission) == lapsed and circus.renown == renown
    expect circus.commissions == ledger.map(entry => entry.0)

    expect circus.letters.size == if circus.day < 3 { 0 } else { 3 }
    for letter in circus.letters {
      expect not circus.troupe()
        .any(flea => casting.has_rehearsed(flea.records, :commission(letter)))
    }
  }

  expect paid > 0 and lost > 0
}
