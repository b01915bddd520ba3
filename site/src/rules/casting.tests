import ./acts { Act }

const hop = Jump { energy: 5, height: 100, distance: 200, degrees: 20, poise: 60 }
const flop = Jump { ..hop, degrees: 180 }
const single = Jump { ..hop, degrees: 370 }
const high = Jump { ..hop, height: 170, degrees: 110 }
const far = Jump { ..hop, distance: 400 }

fn cast_acts(wanted: [Act], book: [Records]) -> List<Part> {
  cast(wanted.map(act => Booking.act(act)), book)
}

fn fleas_in(parts: [Part], act: Act) -> List<Int> {
  parts.filter(part => part.booking == :act(act)).map(part => Int(part.flea)).sorted()
}

test "nobody is cast without a record" {
  expect cast_acts(Act.all, []) == []
  expect cast_acts(Act.all, [[], [], []]) == []
}

test "a flea that can do two acts gets only the one that's wanted more" {
  expect cast_acts([:bell, :pratfall], [[high, flop]]) == [Part { booking: :act(:bell), flea: 0 }]
  expect cast_acts([:pratfall, :bell], [[high, flop]])
    == [Part { booking: :act(:pratfall), flea: 0 }]
}

test "one flea can't be both twins, and is left free for another act" {
  expect cast_acts([:twins, :pratfall], [[single, flop]])
    == [Part { booking: :act(:pratfall), flea: 0 }]
}

test "an all-rounder is moved to the part that only it can play" {
  parts = cast_acts([:bell, :teacup], [[high], [high, far]])
  expect fleas_in(parts, :bell) == [0] and fleas_in(parts, :teacup) == [1]
}

test "an evening has four acts at most" {
  book: List<Records> = [[flop], [high], [far], [single], [single], [hop], [hop], [hop]]
  parts = cast_acts([:teacup, :bell, :twins, :parade, :pratfall], book)
  expect parts.size == 7 and fleas_in(parts, :pratfall) == []
}

type Talent = hop | flop | single | high | far

table jump_of(talent: Talent) -> Jump {
  :hop    => hop
  :flop   => flop
  :single => single
  :high   => high
  :far    => far
}

// Tries every way of giving the roles to different fleas.
fn can_be_filled(roles: [Act], book: [Records], busy: [Int]) -> Bool {
  role = roles.first() else return true
  for flea, records in book {
    if busy.has(flea) or not records.any(jump => role.stunt().is_met_by(jump)) { continue }
    if can_be_filled(roles[1..], book, busy + [flea]) { return true }
  }

  false
}

test "the ringmaster takes the same acts as a search of every casting" (
  talents: [(Talent?, Talent?, Talent?); 7],
  turn: u8,
) {
  book = talents.map(((a, b, c)) => [a, b, c].filter_map(talent => talent.map(it => jump_of(it))))
  wanted = List.filled_by(6, i => Act.all[(i + turn) % 6])
  var roles = List<Act>(), taken = 0
  for act in wanted {
    more = roles + List.filled(act.players, act)
    if taken < 4 and can_be_filled(more, book, []) {
      roles = more
      taken += 1
    }
  }

  expect cast_acts(wanted, book).map(part => part.booking.title()).sorted()
    == roles.map(act => Text(act.title)).sorted()
}

// This is why look-alikes can retire without changing the bill. He may have tried such a flea for
// an act that he then couldn't fill.
test "the cast is the same without any of the fleas that have no part in it" (
  talents: [(Talent?, Talent?, Talent?); 7],
  turn: u8,
) {
  book = talents.map(((a, b, c)) => [a, b, c].filter_map(talent => talent.map(it => jump_of(it))))
  wanted = List.filled_by(6, i => Act.all[(i + turn) % 6])
  parts = cast_acts(wanted, book)
  idle = List.filled_by(7, flea => flea).filter(flea => parts.all(part => part.flea != flea))
  for choice in 0..1 << idle.size {
    var fewer: List<Records> = copy book
    for bit, flea in idle {
      if (choice >> bit) % 2 == 1 { fewer[flea] = [] }
    }

    expect cast_acts(wanted, fewer) == parts
  }
}
