// How the page puts numbers and rules into words.
import ./rules/aim { Miss }
import ./rules/bookings { Booking }
import ./rules/casting { has_rehearsed, most_bookings }
import ./rules/circus { Circus, Obstacle }
import ./rules/flea { Flea }
import ./rules/genes { Gene }
import ./rules/jump { Jump }
import ./rules/letters { Letter }
import ./rules/names { name_of }
import ./rules/stunt { Finish, Stunt }

pub fn centimeters(millimeters: Size) -> Text { "{millimeters / 10}.{millimeters % 10} cm" }

pub fn pence(amount: Int) -> Text { "{amount.with_commas()}p" }

// A small number, as it's written in a sentence.
pub table spelled(number: Int) -> Text {
  1    => "one"
  2    => "two"
  3    => "three"
  4    => "four"
  5    => "five"
  else => "{number}"
}

// This rounds down, so that a turn that wasn't completed never looks as if it was.
pub fn turns(degrees: Size) -> Text {
  hundredths = degrees * 100 / 360
  "{hundredths / 100}.{(hundredths % 100).zero_pad(2)}"
}

pub fn angle(degrees: Int) -> Text {
  if degrees < 0 { "−{-degrees}°" } else { "{degrees}°" }
}

pub fn signed(number: Int) -> Text {
  if number < 0 { "−{-number}" } else { "+{number}" }
}

pub fn span(low: Str, high: Str) -> Text {
  if low == high { low } else { "{low} to {high}" }
}

pub fn somersaults(jump: Jump) -> Text {
  if jump.somersaults() == 0 { "no somersault" } else { jump.somersaults().with_noun("somersault") }
}

// "Pip", "Pip and Dot", or "Pip, Dot and Fritz".
pub fn listed(items: [Text]) -> Text {
  match items {
    [] => ""
    [only] => only
    [.., last] => "{items[..items.size - 1].join(", ")} and {last}"
  }
}

pub fn names(ids: [Size]) -> Text { listed(ids.map(id => name_of(id))) }

pub fn lineage(flea: Flea) -> Text {
  match flea.origin {
    :founder => "One of the first twelve"
    :stray => "A stray, hired on day {flea.joined_on}"
    :child(first, second) => "Generation {flea.generation}, child of {names([first, second])}"
  }
}

pub fn effects(gene: Gene) -> Text {
  changes = [
    (gene.spring, "spring"), (gene.legs, "legs"), (gene.curl, "curl"),
    (gene.balance, "balance"), (gene.weight, "weight"),
  ]
  changes.filter(change => change.0 != 0).map(((by, name)) => "{signed(by)} {name}").join(", ")
}

pub fn obstacle(why: Obstacle, letter: Letter) -> Text {
  match why {
    :letter_gone => "The letter from {letter.patron} is no longer on offer."
    :two_running => "Two commissions are running already."
    :short_purse => "The purse won't stretch to the {pence(letter.rank.deposit)} deposit."
  }
}

// This follows "its jump".
pub fn miss(it: Miss) -> Text {
  match it.fault {
    :too_few_turns => "turns {angle(it.by)} too little"
    :too_many_turns => "turns {angle(it.by)} too much"
    :too_low => "is {centimeters(it.by)} too low"
    :too_high => "is {centimeters(it.by)} too high"
    :too_short => "is {centimeters(it.by)} short"
    :too_far => "is {centimeters(it.by)} too long"
    :too_unsteady => "needs {angle(it.by)} more poise"
    :wrong_landing => "fails the landing by {angle(it.by)}"
  }
}

// A commission is called a letter until it's signed.
pub fn title(booking: Booking, circus: Circus) -> Text {
  if booking is :commission(letter) and circus.letters.has(letter) {
    return "{letter.patron}'s letter"
  }

  booking.title()
}

// That a booking is on tonight's bill, or else what's holding it up.
pub fn standing(booking: Booking, bill: [Booking], troupe: [Flea]) -> Text {
  if bill.has(booking) { return "On tonight's bill" }
  able = troupe.count(flea => has_rehearsed(flea.records, booking))
  if able == 0 { return "Nobody in the troupe has done it" }
  if able < booking.players() {
    return "Only {able} of the {booking.players()} that it needs"
  }

  if booking is :commission(_) { return "Its fleas are needed for the other commission" }
  if bill.size == most_bookings { return "Tonight's bill is full" }
  "Its fleas are needed in other acts"
}

// "2 fleas: 1 somersault, stick the landing".
pub fn players_and_demands(booking: Booking) -> Text {
  "{booking.players().with_noun("flea")}: {demands(booking.stunt())}"
}

// What a booking asks of each of its players.
pub fn demands(stunt: Stunt) -> Text {
  var parts = List<Text>()
  if stunt.somersaults > 0 {
    exactly = if stunt.most_somersaults == stunt.somersaults { "exactly " } else { "" }
    parts.push("{exactly}{Int(stunt.somersaults).with_noun("somersault")}")
  }

  if stunt.height > 0 {
    parts.push("{band(stunt.height, stunt.ceiling)} high")
  } else if stunt.ceiling is some(ceiling) {
    parts.push("no higher than {whole_centimeters(ceiling)}")
  }

  if stunt.distance > 0 { parts.push("{band(stunt.distance, stunt.farthest)} long") }
  if stunt.poise is some(poise) { parts.push("{angle(poise)} of poise") }
  parts.push(finish(stunt.finish))
  parts.join(", ")
}

// "12 to 15 cm", or just "12 cm" if there's no upper end.
pub fn band(least: Size, most: Size?) -> Text {
  low = whole_centimeters(least)
  if most is some(high) { "{low.replace(" cm", "")} to {whole_centimeters(high)}" } else { low }
}

fn whole_centimeters(millimeters: Size) -> Text { centimeters(millimeters).replace(".0", "") }

table finish(wanted: Finish) -> Str {
  :anyhow      => "any landing"
  :on_its_feet => "no falling over"
  :stuck       => "stick the landing"
  :on_its_back => "land upside down"
}
