import ../helpers { circus_of, ids_in_troupe, springy }

fn energies(circus: Circus) -> List<Int> { circus.troupe().map(flea => Int(flea.energy)) }

fn rich(seed: u32 = 1) -> Circus { Circus { ..Circus(seed), purse: 1000 } }

test "a rehearsal leaves out the spent, and anyone who isn't there" {
  var circus = Circus(1)
  for _ in 0..5 { _ = circus.rehearse([3]) }
  expect circus.rehearse([2, 3, 99]).map(attempt => attempt.flea) == [2]
}

test "a rehearsal gives the jumps that were just made, each more tired than the last" {
  var circus = circus_of([springy])
  jumps =
    circus.rehearse([0, 1, 0]).map(it => (Int(it.flea), Int(it.jump.energy), Int(it.jump.height)))
  expect jumps == [(0, 5, 164), (1, 5, 102), (0, 4, 154)]
}

test "a feast costs a penny a drop" {
  var circus = Circus(1)
  _ = circus.rehearse([0, 0, 0, 1])
  expect circus.feast_price() == 4
  circus.feast()
  expect circus.purse == 36 and energies(circus) == List.filled(12, 5)
  expect not circus.feed(0)
}

test "a short purse feeds the hungriest first" {
  var circus = Circus { ..Circus(1), purse: 3 }
  _ = circus.rehearse([0, 1, 1, 1, 1, 2, 2, 2])
  circus.feast()
  expect circus.purse == 0 and energies(circus)[..4] == [4, 3, 3, 5]
}

type Move =
  | rehearse_all
  | rehearse(u8)
  | feed(u8)
  | feast
  | pick(u8)
  | breed(u8, u8)
  | hire
  | sign(u8)
  | ready
  | show

fn play(edit circus: Circus, move: Move) {
  ids = ids_in_troupe(circus)
  match move {
    :rehearse_all => _ = circus.rehearse(ids)
    :rehearse(n) => _ = circus.rehearse([ids[n % ids.size]])
    :feed(n) => circus.feed(ids[n % ids.size])
    :feast => circus.feast()
    :pick(n) => circus.set_parent(ids[n % ids.size], true)
    :breed(a, b) => circus.breed(ids[a % ids.size], ids[b % ids.size]) catch _ { return }
    :hire => circus.hire_stray() catch _ { return }
    :sign(n) => if circus.letters.get(n % 3) is some(letter) {
      circus.sign(copy letter) catch _ { return }
    }
    :ready => circus.ready_the_cast()
    :show => _ = circus.hold_show()
  }
}

test "after any play, the game saves, the troupe fits, and a readied cast never fails" (
  seed: u32,
  moves: List<Move>,
) {
  var circus = rich(seed)
  for move in moves { play(edit circus, move) }
  expect 12 <= circus.troupe().size <= 24 and circus.parents.size <= 2
  expect circus.fleas.all(flea => (flea.measurement()?.energy else 5) == 5)
  expect json.try_decode<Circus>(json.encode(circus)) == circus

  circus.purse += 100
  cast = circus.cast()
  circus.ready_the_cast()
  expect circus.cast() == cast
  expect circus.hold_show().outcomes.all(outcome => outcome.came_off())
}

test "no play or reload unkeeps a flea" (seed: u32, kept: [Bool; 12], moves: List<Move>) {
  var circus = rich(seed)
  for id, is_kept in kept { circus.set_kept(id, is_kept) }
  for move in moves {
    before = circus.fleas.map(flea => flea.is_kept)
    play(edit circus, move)
    circus = json.try_decode<Circus>(json.encode(circus)) else panic("it can't be read")
    expect circus.fleas[..before.size].map(flea => flea.is_kept) == before
  }
}

// An owner who breeds each day from the fleas that turn most and land best.
fn days_to_the_triple(seed: u32) -> Int {
  var circus = Circus(seed)
  while circus.premiere_of(:triple) is none and circus.day < 99 {
    best = circus.troupe().sorted_by(flea => -promise(flea))
    for flea in best { circus.set_kept(flea.id, flea.id == best[0].id) }
    if circus.day > 3 and circus.purse > 150 { play(edit circus, :hire) }

    // A line can't regain a gene that it has lost, so one clutch a day is an outcross.
    outsider = best.first_where(flea => has_new_gene(flea, best[0])) else best[2]
    for mate in [best[1], outsider] {
      circus.breed(best[0].id, mate.id) catch _ { break }
    }

    _ = circus.rehearse(circus.troupe().filter(flea => flea.records.size < 3).map(flea => flea.id))
    circus.ready_the_cast()
    _ = circus.hold_show()
  }

  circus.day - 1
}

fn has_new_gene(flea: Flea, star: Flea) -> Bool {
  spinners = [genes.Gene.coil, :tuck, :whip, :wisp, :amber, :pillbug]
  spinners.any(gene => flea.genome.copies(gene) > 0 and star.genome.copies(gene) == 0)
}

fn promise(flea: Flea) -> Int {
  jump = flea.measurement() else return 0
  min(jump.degrees, 1200) + 5 * min(jump.poise, 50) + 60 * flea.genome.rarities().size
}

test "a careful owner lands the triple in a few weeks at most, and never in the first days" {
  days = List.filled_by(20, seed => days_to_the_triple(u32(seed)))
  expect days.all(day => 4 <= day <= 30)
}

// The first release wrote this. Its records were made with less practice than their fleas now have.
const first_release: [u8] = embed "first-release.json"

test "a game that the first release saved is still read, and its readied cast doesn't fail" {
  var circus = json.try_decode<Circus>(first_release.utf8_lossy()) else panic("it can't be read")
  expect circus.day == 2 and circus.fleas[0].records.map(jump => Int(jump.poise)) == [73, 73, 75]
  circus.ready_the_cast()
  show = circus.hold_show()
  expect show.outcomes.size == 2 and show.outcomes.all(outcome => outcome.came_off())
}

test "a game that was saved before there were patrons has no renown, and letters the next morning" {
  var circus = json.try_decode<Circus>(first_release.utf8_lossy()) else panic("it can't be read")
  expect circus.renown == 0 and circus.letters == [] and circus.commissions == []
  _ = circus.hold_show()
  expect circus.letters.map(letter => letter.rank) == [:village, :village, :village]
}
