// The sign over the door, with the score, the ringmaster's advice and the rules.
import icons { Icon }
import widgets/dialog
import ./patrons { WaitingLetters }
import ../advice
import ../band
import ../game
import ../rules/acts { Act }
import ../rules/circus { first_letters_day, nights_rest, royal_renown }
import ../words

pub view Marquee() {
  var shows_rules = false
  live best = advice.best_somersaults(game.current)
  live sound_label = if band.is_on { "Turn the sound off" } else { "Turn the sound on" }

  <header class="marquee">
    <hgroup>
      <h1><small>"The"</small> " Flea Circus " <small>"Dynasty"</small></h1>
      if game.current.appointed_on is some(day) {
        <p id="appointment">"♛ By Royal Appointment, day {day}"</p>
      }
    </hgroup>
    <WaitingLetters/>
    <dl>
      <div><dt>"Day"</dt><dd id="day">"{game.current.day}"</dd></div>
      <div><dt>"Purse"</dt><dd id="purse">{words.pence(game.current.purse)}</dd></div>
      <div><dt>"Renown"</dt><dd id="renown">"{game.current.renown}"</dd></div>
      <div><dt>"Acts"</dt><dd id="acts">"{game.current.premieres.size} of {Act.all.size}"</dd></div>
      if game.current.premiere_of(:triple) is some(premiere) {
        <div><dt>"The Triple"</dt><dd id="goal">"★ Day {premiere.day}"</dd></div>
      } else {
        <div><dt>"Somersaults"</dt><dd id="goal">"{@best} of 3"</dd></div>
      }
    </dl>
    <div class="controls">
      <button
        class="ghost icon"
        aria-label={@sound_label}
        data-tip={@sound_label}
        on.click={band.toggle()}
      >
        <Icon name={if band.is_on { icons.volume_2 } else { icons.volume_x }}/>
      </button>
      <button
        class="ghost icon"
        aria-label="How to play"
        data-tip="How to play"
        on.click={@shows_rules = true}
      >
        <Icon name={icons.circle_question_mark}/>
      </button>
      <button
        class="ghost icon"
        aria-label="Start a new circus"
        data-tip="Start a new circus"
        on.click={game.start_over()}
      >
        <Icon name={icons.rotate_ccw}/>
      </button>
    </div>
  </header>
  <p class="advice" role="status">
    <strong>"Ringmaster: "</strong>
    {advice.advise(game.current, game.cast)}
  </p>
  for warning in advice.warnings(game.current) {
    <p class="last-call" role="alert"><strong>"Ringmaster: "</strong>{warning}</p>
  }
  if @shows_rules { <Rules on.close={@shows_rules = false}/> }
}

view Rules(on.close) {
  <dialog.Dialog class="rules" aria-label="How to play" on.close={on.close()}>
    // The focus starts here, or a small screen would open on the end of the rules.
    <h2 tabindex="-1" autofocus>"How to play"</h2>
    <p>"Land a triple somersault in the evening show, in as few days as you can."</p>
    <ol>
      <li>
        <strong>"Rehearse. "</strong>
        "There's no luck in a jump: it follows from the flea's body and its drops of energy. A "
        "jump uses a drop, a penny buys one, and a night gives back {nights_rest}. Practice adds "
        "balance, but children don't inherit it."
      </li>
      <li>
        <strong>"Study. "</strong>
        "Only completed turns count, so 2.99 is a double. " <em>"Poise"</em>
        " is how far from upright a flea can come down and still stick the landing. A tired flea "
        "turns less, which may be just what it needs to land upright."
      </li>
      <li>
        <strong>"Breed. "</strong>
        "Every gene changes several things, and what adds height or spin costs poise. Now and then "
        "a flea hatches with a rare gene that breaks the pattern. It opens a new act, and there's "
        "no triple without one. When copies fill the beds, " <em>"Retire look-alikes"</em>
        " clears them out for free. It leaves the three most practiced of each kind, tonight's cast, "
        "and any that you've kept or picked."
      </li>
      <li>
        <strong>"Put on the show. "</strong>
        "The ringmaster casts from the rehearsal records, and gives no flea two parts. Ready the "
        "cast first, since an act pays only if everyone in it brings it off."
      </li>
      <li>
        <strong>"Take commissions. "</strong>
        "From day {first_letters_day}, patrons write each morning to order an exact number of "
        "somersaults, a band of height, a band of length and a stuck landing. Signing pays a "
        "deposit, and two commissions can run at once. They're cast before any act. Bring one off "
        "within five shows for its fee, your deposit and 1 renown, or lose the deposit and 1 renown. "
        "The Town writes at 2 renown and the Court at 5, for more fleas and more money, and "
        "{royal_renown} earns a Royal Appointment."
      </li>
      <li>
        <strong>"Aim. "</strong>
        "Press Aim on a letter, a commission or an act's poster. The cloud shades the target and "
        "names the flea whose record misses it by least, and the nursery gives the odds for the "
        "picked pair's children. The cloud shows only two measures, so a dot in the shade may still "
        "miss on another."
      </li>
    </ol>
    <footer><button class="primary" on.click={on.close()}>"Back to the ring"</button></footer>
  </dialog.Dialog>
}
