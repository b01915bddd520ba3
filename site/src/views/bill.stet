// Tonight's bill, as the ringmaster has cast it.
import icons { Icon }
import ./portrait { Portrait }
import ../game
import ../rules/bookings { Booking }
import ../rules/casting { Part }
import ../rules/circus { gate_money }
import ../rules/names { name_of }
import ../words

pub view Bill() {
  live price = game.off_cue.sum(part => game.current.price_of_cue(part))

  <section class="panel bill" aria-label="Tonight's bill">
    <header>
      // The focus rests here after a show, and a spare press of Space shouldn't scroll the page.
      <h2 id="bill-heading" tabindex="-1" on.keydown.space={event.prevent_default()}>
        "Tonight's bill"
      </h2>
      <span class="hint">"the gate takes {words.pence(gate_money)}"</span>
    </header>
    <div class="buttons">
      <button
        id="ready"
        disabled={not game.current.can_ready(game.cast)}
        data-tip="Feeds or exercises each player to the energy at which it did its stunt"
        on.click={game.ready_the_cast()}
      >
        <Icon name={icons.droplet}/>
        "Ready the cast "
        <span class="price">{words.pence(@price)}</span>
      </button>
      <button class="primary" on.click={game.start_show()}>
        <Icon name={icons.tent}/>"Start the show"
      </button>
    </div>
    if game.cast.is_empty() {
      <p class="hint">
        "The ringmaster casts only from rehearsal records, and hasn't seen enough for an act."
      </p>
    }
    <ol>
      for booking in game.bill key booking.title() { <Billing booking={booking}/> }
    </ol>
  </section>
}

view Billing(booking: Booking) {
  <li>
    <div>
      <strong>{booking.title()}</strong>
      " "
      <span class="fee">
        {words.pence(game.current.pay_for(booking))}
        if booking is :act(act) and game.current.premiere_of(act) is none { " premiere" }
        if booking is :commission(_) { " with the deposit" }
      </span>
      <small>{words.demands(booking.stunt())}</small>
    </div>
    <span class="players">
      for part in game.cast key part.flea {
        if part.booking == booking { <Player part={part}/> }
      }
    </span>
  </li>
}

view Player(part: Part) {
  live flea = game.current.fleas[part.flea]
  live cue = game.current.cue_for(part)
  live gap = Int(@cue) - @flea.energy

  <button
    class="plain player"
    class.off-cue={@gap != 0}
    data-tip="{name_of(part.flea)} did this on {@cue.with_noun("drop")}, and has {@flea.energy} now"
    on.click={game.choose(part.flea, energy: @cue)}
  >
    <Portrait flea={@flea}/>
    <span>
      "{name_of(part.flea)} "
      <small>
        if @gap > 0 { "hungry" } else if @gap < 0 { "too lively" } else { "ready" }
      </small>
    </span>
  </button>
}
