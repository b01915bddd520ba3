// How the ringmaster casts an evening. All that he's shown is the rehearsal records, so he can't go
// by a flea's genes or its looks.
import ./acts { Act }
import ./jump { Jump }

pub const most_acts = 4

// One flea's rehearsal records. In a list of them, a flea's number is its position.
pub type Records = List<Jump>

pub data Part { act: Act, flea: Size }

pub fn has_rehearsed(records: [Jump], act: Act) -> Bool {
  records.any(jump => act.stunt().is_met_by(jump))
}

pub spec fn has_one_part_each(parts: [Part]) -> Bool {
  every later in 0..parts.size {
    every earlier in 0..later { parts[earlier].flea != parts[later].flea }
  }
}

// No flea has two parts, and each has done its stunt in rehearsal.
pub spec fn is_sound(parts: [Part], book: [Records]) -> Bool {
  has_one_part_each(parts)
    and (every part in parts {
      part.flea < book.size and has_rehearsed(book[part.flea], part.act)
    })
}

pub fn players_in(parts: [Part], act: Act) -> Size { parts.count(part => part.act == act) }

// Goes down the wanted acts, and takes each that can be cast along with those already taken, until
// the evening is full.
pub fn cast(wanted: [Act], book: [Records]) -> List<Part> {
  claim is_sound(result, book)

  // An act is cast in full or not at all, and only if it was wanted.
  claim every act: Act {
    players_in(result, act) == 0 or (players_in(result, act) == act.players and wanted.has(act))
  }

  var parts = List<Part>(), acts_taken = 0
  for act in wanted {
    if acts_taken == most_acts { break }
    if players_in(parts, act) > 0 { continue }
    parts = with_act(parts, act, book) else continue
    acts_taken += 1
  }

  parts
}

fn with_act(parts: [Part], act: Act, book: [Records]) -> List<Part>? {
  proved require is_sound(parts, book)

  var trial: List<Part> = parts
  for _ in 0..act.players {
    var asked = Set<Size>()
    if not fill(edit trial, act, book, edit asked) { return none }
  }

  trial
}

// Finds one more player for an act, trying the youngest first. A flea that already has a part can
// be moved, so long as someone else can be found for the part that it leaves.
fn fill(edit parts: List<Part>, act: Act, book: [Records], edit asked: Set<Size>) -> Bool {
  proved require is_sound(parts, book)
  claim is_sound(parts, book)
  claim if not result { parts == old parts }
  claim every other: Act {
    players_in(parts, other)
      == players_in(old parts, other) + if result and other == act { 1 } else { 0 }
  }

  for flea in reverse 0..book.size {
    if asked.has(flea) or not has_rehearsed(book[flea], act) { continue }
    asked.add(flea)
    at = parts.find_where(part => part.flea == flea) else {
      parts.push(Part { act, flea })
      return true
    }

    left = parts[at].act
    parts[at].act = act
    if fill(edit parts, left, book, edit asked) { return true }
    parts[at].act = left
  }

  false
}
