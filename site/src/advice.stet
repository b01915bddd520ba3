// What the ringmaster says to do next, which is how the game teaches itself.
import ./rules/bookings { Booking }
import ./rules/casting { Part, has_rehearsed }
import ./rules/circus { Circus, clutch_prices }
import ./rules/flea { FleaId }
import ./rules/names { name_of }
import ./words

pub fn ambition(circus: Circus) -> Str {
  if circus.premiere_of(:triple) is none { return "Wanted: a triple somersault" }
  if circus.premiere_of(:dynasty) is none {
    "Wanted: three triples at once"
  } else {
    "The greatest little show on earth"
  }
}

// He gives these all day, whatever else he has to say.
pub fn warnings(circus: Circus) -> List<Text> {
  circus.commissions.filter(it => circus.shows_left(it) == 1).map(it => {
    "Tonight is the last show for {Booking.commission(it).title()}. "
      + "Bring it off, or we lose the {words.pence(it.rank.deposit)} deposit."
  })
}

pub fn advise(circus: Circus, cast: [Part]) -> Text {
  if circus.fleas.all(flea => flea.records.is_empty()) {
    return "The owner wants a triple somersault, and all we have is ordinary fleas. "
      + "Rehearse everyone, and let's see what they can do."
  }

  if circus.troupe().any(flea => flea.records.is_empty()) {
    return "I can't cast a flea that I haven't seen jump. Try out the new ones."
  }

  if circus.premiere_of(:triple) is none
      and cast.first_where(it => it.booking == :act(:triple)) is some(star) {
    news = "{name_of(star.flea)} has landed the triple in rehearsal!"
    if circus.can_ready(cast) { return "{news} Ready the cast, and start the show." }
    return "{news} {last_word(circus, cast)}"
  }

  if circus.clutches_today == 0 and circus.purse >= clutch_prices[0] {
    [first, second] = circus.parents else return breeding_advice(circus)
    if can_breed(circus, first, second) {
      return "The pink specks in the cloud are children that this pair might have. If you like them, hatch some."
    }
  }

  if circus.can_ready(cast) {
    return "A flea is sure of its stunt only on the energy that it rehearsed with. Ready the cast."
  }

  last_word(circus, cast)
}

fn can_breed(circus: Circus, first: FleaId, second: FleaId) -> Bool {
  _ = circus.clutch_terms(first, second) catch _ { return false }
  true
}

// What he says once there's no more readying to be done.
fn last_word(circus: Circus, cast: [Part]) -> Str {
  if cast.all(part => circus.is_on_cue(part)) { return "All set. Start the show when you like." }
  "The purse won't feed the whole cast. Start the show, and hope."
}

fn breeding_advice(circus: Circus) -> Text {
  troupe = circus.troupe()
  if circus.premiere_of(:dynasty) is not none {
    return "Three triples at once! Anything more is for the love of it. Has every poster its star?"
  }

  if circus.premiere_of(:triple) is not none {
    return "One triple makes a star, but it takes three at once to make a dynasty. Breed on!"
  }

  // Only a commission can keep a flea that has done it from The Triple's premiere.
  if troupe.first_where(flea => has_rehearsed(flea.records, :act(:triple))) is some(flea) {
    return "{name_of(flea.id)} can land the triple, but a commission comes first. Breed another!"
  }

  if troupe.first_where(flea => flea.records.any(jump => jump.somersaults() >= 3)) is some(flea) {
    return "{name_of(flea.id)} turns three times but can't land it. "
      + "Try it on fewer drops, drill it for poise, or find it a steadier mate."
  }

  if troupe.any(flea => not flea.genome.is_ordinary()) {
    return "The stars in the cloud break the family pattern. Breed them with your best spinners."
  }

  if circus.day >= 3 {
    return "No ordinary flea can turn three times. Keep hatching until a rare one comes, or hire a stray."
  }

  "Pick two parents from the cloud, with two clicks each. We need children nearer the gold wedge."
}
