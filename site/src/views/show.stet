// The evening show. It has been settled and saved before the curtain rises, so skipping it or
// leaving the page changes nothing.
import browser
import widgets/dialog
import ../band
import ../game
import ../paint/figure { look_of }
import ../paint/gala { PlayedBooking, applause }
import ../paint/pen { Frame, sharpness }
import ../paint/traces { Flyer }
import ../rules/circus { Forfeit, Outcome, Performance, Show, gate_money }
import ../rules/bookings { Booking }
import ../rules/flea { FleaId }
import ../rules/stunt { Fault }
import ../screen
import ../words

// The layout in styles/show.css is worked out from these sizes.
live frame = Frame { width: if screen.is_narrow { 480.0 } else { 900.0 }, height: 420.0 }

fn as_played(outcome: Outcome) -> PlayedBooking {
  var played = PlayedBooking {
    booking: outcome.booking,
    flyers: [],
    idlers: [],
    came_off: outcome.came_off(),
  }

  for player in outcome.players {
    look = look_of(game.current.fleas.get(player.flea) else continue)
    if player.jump is some(jump) {
      played.flyers.push(Flyer { look, jump })
    } else {
      played.idlers.push(look)
    }
  }

  played
}

fn banner_for(show: Show) -> Str {
  if show.outcomes.any(it => it.is_premiere and it.booking == :act(:dynasty)) {
    return "A DYNASTY IS BORN!"
  }

  if show.outcomes.any(it => it.is_premiere and it.booking == :act(:triple)) {
    return "THE TRIPLE, AT LAST!"
  }

  if show.outcomes.is_empty() { return "An empty ring" }
  if show.forfeits.is_empty() and show.outcomes.all(it => it.came_off()) { return "Bravo!" }
  if show.outcomes.any(it => it.came_off()) { "A mixed evening" } else { "Oh dear" }
}

type Failing = too_tired | fault(Fault)

fn failing_of(player: Performance) -> Failing? {
  jump = player.jump else return :too_tired
  :fault(try player.booking.stunt().fault_in(jump))
}

fn complaint(failing: Failing, is_plural: Bool) -> Str {
  match failing {
    :too_tired if is_plural => "were too tired to jump"
    :too_tired => "was too tired to jump"
    :fault(:too_unsteady) if is_plural => "weren't steady enough"
    :fault(fault) => fault.words
  }
}

// Players who failed in the same way are named together.
fn complaints_about(players: [Performance]) -> Text {
  var culprits = Map<Failing, List<FleaId>>()
  for player in players {
    if failing_of(player) is some(failing) { culprits.get_or_insert(failing, []).push(player.flea) }
  }

  words.listed(
    culprits.map((failing, ids) => "{words.names(ids)} {complaint(failing, ids.size > 1)}")
  )
}

fn review_of(outcome: Outcome) -> Text {
  if not outcome.came_off() { return complaints_about(outcome.players) }

  names = words.names(outcome.players.map(player => player.flea))
  if outcome.booking is :commission(letter) {
    return "{names} brought it off, for the {words.pence(letter.rank.fee)} fee, "
      + "the {words.pence(letter.rank.deposit)} deposit and 1 renown"
  }

  "{names} brought it off{if outcome.is_premiere { ", in a premiere" } else { "" }}"
}

pub view Evening(show: Show) {
  // The booking that's on, which is one past the last during the bow, and how many have landed.
  var playing = if screen.prefers_stillness() { show.outcomes.size } else { 0 }
  var landed = @playing
  live bookings = show.outcomes.map(outcome => as_played(outcome))
  live cast = @bookings.flat_map(played => played.flyers.map(flyer => flyer.look) + played.idlers)
  live is_over = @playing >= show.outcomes.size

  task introduce {
    restart on @playing

    played = @bookings.get(@playing) else return
    band.drum_roll(gala.drum_roll)
    for flyer in played.flyers { band.boing(flyer.jump.height, gala.drum_roll) }
  }

  task react {
    restart on @landed

    if @landed == 0 { return }
    if show.outcomes[@landed - 1].came_off() { band.fanfare() } else { band.sad_trombone() }
  }

  fn play(canvas: HTMLCanvasElement) {
    context = canvas.get_context("2d") else return
    var seconds = 0.0, last_frame = await Window.next_frame()
    loop {
      now = await Window.next_frame()

      // A hidden tab gets no frames, so the show waits for it.
      if not screen.prefers_stillness() { seconds += min(now - last_frame, 250.0) / 1000.0 }
      last_frame = now
      pen.start(context, @frame)
      played = @bookings.get(@playing) else {
        is_cheered = @bookings.any(it => it.came_off)
        gala.paint_bow(context, @frame, @cast, banner_for(show), is_cheered, seconds)
        continue
      }

      gala.paint_booking(context, @frame, played, seconds)
      if seconds >= played.lands_at() { @landed = @playing + 1 }
      if seconds >= played.lands_at() + applause { (@playing, seconds) = (@playing + 1, 0.0) }
    }
  }

  <dialog.AlertDialog class="show" aria-label="The evening show" on.close={game.leave_show()}>
    <header>
      if show.outcomes.get(@playing) is some(outcome) {
        <h2>{outcome.booking.title()}</h2>
        <p>
          "{words.names(outcome.players.map(it => it.flea))}: {words.demands(outcome.booking.stunt())}"
        </p>
      } else {
        <h2>"The end of day {show.day}"</h2>
        <p>{banner_for(show)}</p>
      }
    </header>
    <canvas
      id="gala"
      width={(@frame.width * sharpness).to_int_clamped()}
      height={(@frame.height * sharpness).to_int_clamped()}
      role="img"
      aria-label="The ring, by spotlight"
      on.mount={await play(element)}
    ></canvas>
    <ol class="reviews" aria-live="polite">
      for i, outcome in show.outcomes key i {
        <Review outcome={outcome} has_landed={i < @landed}/>
      }
      if @is_over {
        for i, forfeit in show.forfeits key i { <Loss forfeit={forfeit}/> }
      }
    </ol>
    <footer>
      if @is_over {
        <p id="takings">
          "Takings: "
          <strong>{words.pence(show.takings())}</strong>
          ", with {words.pence(gate_money)} from the gate"
        </p>
        // This is a button of its own, so that a double click on Skip doesn't press it too.
        <button class="primary" autofocus on.click={game.leave_show()}>
          "On to day {show.day + 1}"
        </button>
      } else {
        <button
          class="primary"
          autofocus
          on.click={(@playing, @landed) = (show.outcomes.size, show.outcomes.size)}
        >
          "Skip to the bow"
        </button>
      }
    </footer>
  </dialog.AlertDialog>
}

view Review(outcome: Outcome, has_landed: Bool) {
  <li class.flop={has_landed and not outcome.came_off()}>
    <strong>{outcome.booking.title()}</strong>
    if has_landed {
      <span>{review_of(outcome)}</span>
      <b>{words.pence(outcome.takings)}</b>
    }
  </li>
}

view Loss(forfeit: Forfeit) {
  <li class="flop">
    <strong>{Booking.commission(forfeit.commission).title()}</strong>
    <span>
      "Out of shows. The {words.pence(forfeit.commission.rank.deposit)} deposit is lost"
      if forfeit.costs_renown { ", and so is 1 renown" }
    </span>
  </li>
}
