import ../helpers { all_stars, circus_of, village_double, with_patrons }

fn on_day(day: Int, seed: u32 = 1) -> Circus {
  var circus = Circus(seed)
  while circus.day < day { _ = circus.hold_show() }
  circus
}

fn orders(circus: Circus) -> List<(Int, Int, Int)> {
  circus.letters.map(it => (Int(it.somersaults), Int(it.height), Int(it.distance)))
}

test "three Village letters come from day 3, and nothing done that day changes them" (seed: u32) {
  expect on_day(1, seed: seed).letters == [] and on_day(2, seed: seed).letters == []
  var circus = on_day(3, seed: seed)
  morning = copy circus.letters
  expect morning.map(letter => letter.rank) == [:village, :village, :village]
  _ = circus.rehearse(circus.troupe().map(flea => flea.id))
  circus.breed(0, 1)
  expect json.try_decode<Circus>(json.encode(circus))?.letters == morning
}

test "each day and each game has its own letters" {
  mornings = [on_day(3), on_day(4), on_day(5), on_day(3, seed: 2), on_day(4, seed: 2)]
  expect Set.of(mornings.map(circus => orders(circus))).size == 5
}

test "the patrons know of a rare gene only once it has rehearsed" {
  var circus = circus_of([genes.Genome {}.with_copies(:comet, 1)])
  expect circus.known_genes().size == 8
  _ = circus.rehearse([0])
  expect circus.known_genes().size == 9 and circus.known_genes().has(:comet)
}

test "signing pays the deposit, and starts a commission with five shows left" {
  purse = each(55, 20)
  var circus = Circus { ..on_day(3), purse }
  [first, second, third] = copy circus.letters else panic("there aren't three letters")
  circus.sign(second)
  expect circus.purse == purse - 20 and circus.letters == [first, third]
  expect circus.commissions == [second] and circus.shows_left(second) == 5
  expect circus.sign(second) fails Obstacle.letter_gone
}

test "signing is refused with 19p, with two commissions running, and the day after" {
  var poor = Circus { ..on_day(3), purse: 19 }, busy = Circus { ..on_day(3), purse: 540 }
  three = copy poor.letters
  expect poor.sign(three[0]) fails Obstacle.short_purse
  busy.sign(three[2])
  busy.sign(three[0])
  expect busy.purse == 500 and busy.commissions == [three[2], three[0]]
  expect busy.sign(three[1]) fails Obstacle.two_running
  _ = poor.hold_show()
  expect poor.sign(three[1]) fails Obstacle.letter_gone
}

test "a Town commission that's never cast is forfeited with its fifth show" {
  town = Letter { ..village_double, day: 10, rank: :town }
  var circus = with_patrons(circus_of([], purse: 150), 10, letters: [town], renown: 2)
  circus.sign(town)
  for left in [4, 3, 2, 1] {
    expect circus.hold_show().forfeits == [] and circus.shows_left(town) == left
    expect circus.letters.map(letter => letter.rank) == [:town, :town, :town]
  }

  expect circus.day == 14 and circus.purse == 40
  expect circus.hold_show().forfeits == [Forfeit { commission: town, costs_renown: true }]
  expect circus.purse == 50 and circus.commissions == [] and circus.renown == 1
  expect circus.letters.map(letter => letter.rank) == [:village, :village, :village]
}

test "two forfeits cost only the renown that there is" {
  commissions = [village_double, Letter { ..village_double, height: 20 }]
  var circus = with_patrons(circus_of([]), 7, commissions: commissions, renown: 1)
  expect circus.hold_show().forfeits.map(it => it.costs_renown) == [true, false]
  expect circus.renown == 0
}
