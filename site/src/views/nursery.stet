// Where parents are paired and eggs are hatched.
import icons { Icon }
import ./portrait { Portrait }
import ../game
import ../rules/circus { Refusal, Terms, clutch_prices, clutch_size, stray_price, troupe_limit }
import ../rules/flea { Flea }
import ../rules/forecast { able_in_100, has_bred_true, usual_range }
import ../rules/jump { Jump }
import ../rules/names { name_of }
import ../words

type Offer = open(Terms) | refused(Refusal)

fn clutch_offer() -> Offer {
  [first, second] = game.parents else return :refused(:needs_two)
  :open(game.current.clutch_terms(first.id, second.id) catch why { return :refused(why) })
}

fn stray_offer() -> Offer {
  :open(game.current.stray_terms() catch why { return :refused(why) })
}

fn explain(offer: Offer) -> Text {
  match offer {
    :open(terms) if terms.leavers.is_empty() => ""
    :open(terms) => "To make room, {words.names(terms.leavers)} will retire."
    :refused(:needs_two) => "Click a flea to study it, and again to pick it as a parent."
    :refused(:too_young(id)) => "{name_of(id)} hatched today, and can breed tomorrow."
    :refused(:nursery_shut) => "The nursery is shut until tomorrow."
    :refused(:too_poor) => "The purse won't stretch to it before tonight's show."
    :refused(:no_room) =>
      "There's room for {troupe_limit} fleas, and too many are kept or picked as parents."
  }
}

fn describe_children(first: Flea, second: Flea, jumps: [Jump]) -> Text {
  if has_bred_true(first.genome, second.genome) {
    return "Their children would be much alike. For something new, cross one with another line."
  }

  (fewest, most) = usual_range(jumps, jump => jump.degrees)
  (least, best) = usual_range(jumps, jump => jump.poise)
  "Most children should make {words.span(words.turns(fewest), words.turns(most))} turns, "
    + "with {words.span(words.angle(least), words.angle(best))} of poise."
}

// The count can take a while, so it follows the parents' genes and nothing else about them.
live genomes = game.parents.map(flea => flea.genome)

live able: Int? = if (@genomes, game.target) is ([first, second], some(target)) {
  able_in_100(first, second, target.stunt())
} else {
  none
}

pub view Nursery() {
  live offer = clutch_offer()
  live price = clutch_prices.get(game.current.clutches_today)
  live note = if game.parents.size < 2 and @price is none {
    explain(:refused(:nursery_shut))
  } else {
    explain(@offer)
  }

  <section class="panel nursery" id="nursery" tabindex="-1" aria-label="The nursery">
    <header>
      <h2>"The nursery"</h2>
      <span class="hint">"{game.troupe.size} of {troupe_limit} beds"</span>
    </header>
    <div class="pair">
      <Parent flea={game.parents.get(0)}/>
      <span aria-hidden="true">"×"</span>
      <Parent flea={game.parents.get(1)}/>
    </div>
    if game.parents is [first, second] {
      <p class="forecast">{describe_children(first, second, game.prospects)}</p>
    }
    if @able is some(able) and game.target is some(target) {
      title = words.title(target, game.current)
      <p class="odds">
        "About {able} in 100 of their children could do {title}, untrained, at some energy."
      </p>
    }
    if not @note.is_empty() { <p class="hint terms">{@note}</p> }
    <div class="buttons">
      <button
        class="primary"
        id="breed"
        disabled={@offer is :refused(_) or game.breed.running}
        on.click={game.breed()}
      >
        <Icon name={icons.egg}/>"Hatch {clutch_size} eggs"
        if @price is some(price) { <span class="price">{words.pence(price)}</span> }
      </button>
      if not game.beginners.is_empty() {
        <button on.click={game.rehearse_beginners()}>"Try out {game.beginners.size} new"</button>
      }
    </div>
    <div class="buttons">
      <button disabled={game.spare_leavers.is_empty()} on.click={game.retire_look_alikes()}>
        "Retire look-alikes " <span class="count">"{game.spare_leavers.size}"</span>
      </button>
    </div>
    <Stray/>
  </section>
}

view Parent(flea: Flea?) {
  if flea is some(parent) {
    <div class="parent">
      <Portrait flea={parent}/>
      <strong>{name_of(parent.id)}</strong>
      <button
        class="ghost icon small"
        aria-label="Unpick {name_of(parent.id)}"
        on.click={game.pick_or_unpick(parent.id)}
      >
        <Icon name={icons.x}/>
      </button>
    </div>
  } else {
    <div class="parent vacant">"Pick a parent"</div>
  }
}

view Stray() {
  live offer = stray_offer()
  live note = if @offer == :refused(:too_poor) { "" } else { explain(@offer) }

  <div class="stray">
    <p class="hint">"The dog next door has strays, each with a rare gene. {@note}"</p>
    <button
      id="hire"
      disabled={@offer is :refused(_) or game.hire_stray.running}
      on.click={game.hire_stray()}
    >
      "Hire one " <span class="price">{words.pence(stray_price)}</span>
    </button>
  </div>
}
