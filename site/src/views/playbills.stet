// A poster for each act, which says what it takes and what's holding it up.
import ./aim { AimButton }
import ../game
import ../paint/figure
import ../rules/acts { Act }
import ../rules/casting { most_bookings }
import ../words

pub view Playbills() {
  <p class="hint">
    "The ringmaster takes up to {most_bookings} acts a night: commissions first, then new ones, and "
    "then the best paid. A premiere pays double, and no flea gets two parts."
  </p>
  <ul class="playbills">
    for act in Act.all {
      if game.current.is_open(act) { <Playbill act={act}/> } else { <Mystery act={act}/> }
    }
  </ul>
}

view Playbill(act: Act) {
  <li class.is-staged={game.current.premiere_of(act) is not none}>
    <h3>{act.title}</h3>
    <p>{words.players_and_demands(:act(act))}</p>
    <p class="fee">"{words.pence(act.fee)} a night"</p>
    <p class="hint">{words.standing(:act(act), game.bill, game.troupe)}</p>
    if game.current.premiere_of(act) is some(premiere) {
      <p class="rosette">"★ Day {premiere.day}, by {words.names(premiere.fleas)}"</p>
    }
    <AimButton target={:act(act)}/>
  </li>
}

view Mystery(act: Act) {
  <li class="mystery">
    if act.opening() is :by_rare_gene(gene) {
      <h3 style.color={figure.color_of(gene)}>"★ ? ★"</h3>
      <p>"Opens when a rare {gene.title} flea rehearses"</p>
    } else {
      <h3>"★ ? ★"</h3>
      <p>"Opens once the Triple has been landed"</p>
    }
  </li>
}
