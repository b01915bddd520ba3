// The sign over the door, with the score, the ringmaster's advice and the way to the rules.
import icons { Icon }
import ./how_to_play { HowToPlay }
import ./patrons { WaitingLetters }
import ../advice
import ../band
import ../game
import ../rules/acts { Act }
import ../rules/circus { top_score }
import ../words

pub view Marquee() {
  var shows_rules = false
  live score = game.current.score()
  live sound_label = if band.is_on { "Turn the sound off" } else { "Turn the sound on" }

  <header class="marquee">
    <hgroup>
      <h1><small>"The"</small> " Flea Circus " <small>"Dynasty"</small></h1>
      if game.current.appointed_on is some(day) {
        <p id="appointment">"♛ By Royal Appointment, day {day}"</p>
      }
    </hgroup>
    <WaitingLetters/>
    <dl>
      <div><dt>"Day"</dt><dd id="day">"{game.current.day}"</dd></div>
      <div><dt>"Purse"</dt><dd id="purse">{words.pence(game.current.purse)}</dd></div>
      <div><dt>"Renown"</dt><dd id="renown">"{game.current.renown}"</dd></div>
      <div><dt>"Acts"</dt><dd id="acts">"{game.current.premieres.size} of {Act.all.size}"</dd></div>
      if game.current.premiere_of(:triple) is some(premiere) {
        <div><dt>"The Triple"</dt><dd id="goal">"★ Day {premiere.day}"</dd></div>
      } else {
        <div><dt>"Somersaults"</dt><dd id="goal">"{@score} of {top_score}"</dd></div>
      }
    </dl>
    <div class="controls">
      <button
        class="ghost icon"
        aria-label={@sound_label}
        data-tip={@sound_label}
        on.click={band.toggle()}
      >
        <Icon name={if band.is_on { icons.volume_2 } else { icons.volume_x }}/>
      </button>
      <button
        class="ghost icon"
        aria-label="How to play"
        data-tip="How to play"
        on.click={@shows_rules = true}
      >
        <Icon name={icons.circle_question_mark}/>
      </button>
      <button
        class="ghost icon"
        aria-label="Start a new circus"
        data-tip="Start a new circus"
        on.click={game.start_over()}
      >
        <Icon name={icons.rotate_ccw}/>
      </button>
    </div>
  </header>
  <p class="advice" role="status">
    <strong>"Ringmaster: "</strong>
    {advice.advise(game.current, game.cast)}
  </p>
  for warning in advice.warnings(game.current) {
    <p class="last-call" role="alert"><strong>"Ringmaster: "</strong>{warning}</p>
  }
  if @shows_rules { <HowToPlay on.close={@shows_rules = false}/> }
}
