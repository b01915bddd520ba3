// The commissions that are running, and this morning's letters.
import icons { Icon }
import ./aim { AimButton }
import ../game
import ../rules/circus { first_letters_day, most_commissions }
import ../rules/letters { Letter }
import ../screen
import ../words

action go_to_letters() {
  skip if running

  await sleep(screen.double_click)
  Window.scroll_into_view("first-letter")
  Window.focus("first-letter")
}

// This is for the top of the page, since the letters are below the first screen.
pub view WaitingLetters() {
  live count = game.current.letters.size

  if @count > 0 {
    <button id="waiting" on.click={go_to_letters()}>
      <Icon name={icons.mail}/>"{@count.with_noun("letter is", "letters are")} waiting"
    </button>
  }
}

pub view Patrons() {
  <section class="panel patrons" id="patrons" tabindex="-1" aria-label="Patrons">
    <header>
      <h2>"Patrons"</h2>
      <span class="hint">"{game.current.commissions.size} of {most_commissions} commissions"</span>
    </header>
    <ul>
      for it in game.current.commissions key (it.day, it.patron) { <Commission letter={it}/> }
      for i, it in game.current.letters key (it.day, it.patron) {
        <Unsigned letter={it} is_first={i == 0}/>
      }
    </ul>
    if game.current.day < first_letters_day {
      <p class="hint">"Word is getting round. Letters will come from day {first_letters_day}."</p>
    } else if game.current.letters.is_empty() {
      <p class="hint">"No letters are waiting. The post comes each morning."</p>
    }
  </section>
}

view Order(letter: Letter) {
  <h3>{letter.patron} " " <small>{letter.rank.title}</small></h3>
  <p>{words.players_and_demands(:commission(letter))}</p>
  <p class="fee">
    "{words.pence(letter.rank.fee)} fee, {words.pence(letter.rank.deposit)} deposit"
  </p>
}

view Commission(letter: Letter) {
  live left = game.current.shows_left(letter)

  <li class="commission">
    <Order letter={letter}/>
    <p class="hint">{words.standing(:commission(letter), game.bill, game.troupe)}</p>
    <footer>
      <AimButton target={:commission(letter)}/>
      <strong class="shows-left" class.is-last={@left == 1}>
        "{@left.with_noun("show")} left"
      </strong>
    </footer>
  </li>
}

view Unsigned(letter: Letter, is_first: Bool) {
  live obstacle = game.current.obstacle_to(letter)

  <li class="letter" id={if is_first { some("first-letter") } else { none }} tabindex="-1">
    <Order letter={letter}/>
    if @obstacle is some(why) { <p class="hint">{words.obstacle(why, letter)}</p> }
    <footer>
      <AimButton target={:commission(letter)}/>
      <button
        class="sign"
        aria-label="Sign with {letter.patron}"
        disabled={@obstacle is not none or game.sign.running}
        on.click={game.sign(letter)}
      >
        <Icon name={icons.pen_line}/>"Sign "
        <span class="price">{words.pence(letter.rank.deposit)}</span>
      </button>
    </footer>
  </li>
}
