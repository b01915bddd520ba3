// A booking is what takes a place on an evening's bill: an act, or a patron's commission.
import ./acts { Act }
import ./letters { Letter }
import ./stunt { Stunt }

pub type Booking = act(Act) | commission(Letter)

pub fn Booking.title(self) -> Text {
  match self {
    :act(act) => act.title
    :commission(letter) => "{letter.patron}'s commission"
  }
}

pub fn Booking.players(self) -> Size {
  match self {
    :act(act) => act.players
    :commission(letter) => letter.rank.players
  }
}

pub fn Booking.stunt(self) -> Stunt {
  match self {
    :act(act) => act.stunt()
    :commission(letter) => letter.stunt()
  }
}
