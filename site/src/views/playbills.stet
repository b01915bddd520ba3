// A poster for each act, which says what it takes and what's holding it up.
import ./aim { AimButton }
import ../game
import ../paint/figure
import ../rules/acts { Act }
import ../rules/bookings { Booking }
import ../rules/casting { has_rehearsed, most_bookings }
import ../words

pub fn standing_of(booking: Booking) -> Text {
  if game.bill.has(booking) { return "On tonight's bill" }
  able = game.troupe.count(flea => has_rehearsed(flea.records, booking))
  if able == 0 { return "Nobody in the troupe has done it" }
  if able < booking.players() {
    return "Only {able} of the {booking.players()} that it needs"
  }

  if booking is :commission(_) { return "Its fleas are needed for the other commission" }
  if game.bill.size == most_bookings { return "Tonight's bill is full" }
  "Its fleas are needed in other acts"
}

pub view Playbills() {
  <p class="hint">
    "The ringmaster takes up to {most_bookings} acts a night: commissions first, then new ones, and "
    "then the best paid. A premiere pays double, and no flea gets two parts."
  </p>
  <ul class="playbills">
    for act in Act.all {
      if game.current.is_open(act) { <Playbill act={act}/> } else { <Mystery act={act}/> }
    }
  </ul>
}

view Playbill(act: Act) {
  <li class.is-staged={game.current.premiere_of(act) is not none}>
    <h3>{act.title}</h3>
    <p>"{act.players.with_noun("flea")}: {words.demands(act.stunt())}"</p>
    <p class="fee">"{act.fee}p a night"</p>
    <p class="hint">{standing_of(:act(act))}</p>
    if game.current.premiere_of(act) is some(premiere) {
      <p class="rosette">"★ Day {premiere.day}, by {words.names(premiere.fleas)}"</p>
    }
    <AimButton target={:act(act)} name={act.title}/>
  </li>
}

view Mystery(act: Act) {
  <li class="mystery">
    if act.opening() is :by_rare_gene(gene) {
      <h3 style.color={figure.color_of(gene)}>"★ ? ★"</h3>
      <p>"Opens when a rare {gene.title} flea rehearses"</p>
    } else {
      <h3>"★ ? ★"</h3>
      <p>"Opens once the Triple has been landed"</p>
    }
  </li>
}
