// How the ringmaster casts an evening. All that he's shown is the rehearsal records, so he can't go
// by a flea's genes or its looks.
import ./bookings { Booking }
import ./jump { Jump }

// The places on an evening's bill, which acts and commissions share.
pub const most_bookings = 4

// One flea's rehearsal records. In a list of them, a flea's number is its position.
pub type Records = List<Jump>

pub data Part { booking: Booking, flea: Size }

pub fn has_rehearsed(records: [Jump], booking: Booking) -> Bool {
  records.any(jump => booking.stunt().is_met_by(jump))
}

pub spec fn has_one_part_each(parts: [Part]) -> Bool {
  every later in 0..parts.size {
    every earlier in 0..later { parts[earlier].flea != parts[later].flea }
  }
}

// No flea has two parts, and each has done its stunt in rehearsal.
pub spec fn is_sound(parts: [Part], book: [Records]) -> Bool {
  has_one_part_each(parts)
    and (every part in parts {
      part.flea < book.size and has_rehearsed(book[part.flea], part.booking)
    })
}

pub fn players_in(parts: [Part], booking: Booking) -> Size {
  parts.count(part => part.booking == booking)
}

// Goes down the wanted bookings, and takes each that can be cast along with those already taken,
// until the evening is full.
pub fn cast(wanted: [Booking], book: [Records]) -> List<Part> {
  claim is_sound(result, book)

  // A booking is cast in full or not at all, and only if it was wanted.
  claim every booking: Booking {
    players_in(result, booking) == 0
      or (players_in(result, booking) == booking.players() and wanted.has(booking))
  }

  var parts = List<Part>(), taken = 0
  for booking in wanted {
    if taken == most_bookings { break }
    if players_in(parts, booking) > 0 { continue }
    parts = with_booking(parts, booking, book) else continue
    taken += 1
  }

  parts
}

fn with_booking(parts: [Part], booking: Booking, book: [Records]) -> List<Part>? {
  proved require is_sound(parts, book)
  claim if result is some(more) {
    is_sound(more, book) and every other: Booking {
      players_in(more, other)
        == players_in(parts, other) + if other == booking { booking.players() } else { 0 }
    }
  }

  var trial: List<Part> = parts
  for _ in 0..booking.players() {
    var asked = Set<Size>()
    if not fill(edit trial, booking, book, edit asked) { return none }
  }

  trial
}

// Finds one more player for a booking, trying the youngest first. A flea that already has a part
// can be moved, so long as someone else can be found for the part that it leaves.
fn fill(edit parts: List<Part>, booking: Booking, book: [Records], edit asked: Set<Size>) -> Bool {
  proved require is_sound(parts, book)
  claim is_sound(parts, book)
  claim if not result { parts == old parts }
  claim every other: Booking {
    players_in(parts, other)
      == players_in(old parts, other) + if result and other == booking { 1 } else { 0 }
  }

  for flea in reverse 0..book.size {
    if asked.has(flea) or not has_rehearsed(book[flea], booking) { continue }
    asked.add(flea)
    at = parts.find_where(part => part.flea == flea) else {
      parts.push(Part { booking, flea })
      return true
    }

    left = parts[at].booking
    parts[at].booking = booking
    if fill(edit parts, left, book, edit asked) { return true }
    parts[at].booking = left
  }

  false
}
