// The chosen flea's family tree, back to its great-grandparents.
import ./portrait { Portrait }
import ../game
import ../rules/names { name_of }
import ../words

pub view Pedigree() {
  <p class="hint">
    if game.chosen.origin is :child(_, _) {
      "{name_of(game.chosen.id)}'s forebears. Choose one to go further back."
    } else {
      "{name_of(game.chosen.id)} has no forebears in the circus. Choose a flea that hatched here."
    }
  </p>
  <div class="pedigree"><Branch id={game.chosen.id} generations={3}/></div>
}

view Branch(id: Size, generations: Int) {
  flea = game.current.fleas.get(id) else return

  <div class="branch">
    <button class="plain forebear" on.click={game.choose(id)}>
      <Portrait flea={flea}/>
      <span>
        <strong>{name_of(id)}</strong>
        if flea.measurement() is some(jump) {
          <small>"{words.turns(jump.degrees)} turns, {words.angle(jump.poise)} poise"</small>
        }
      </span>
    </button>
    if generations > 0 and flea.origin is :child(first, second) {
      <div class="forks">
        <Branch id={first} generations={generations - 1}/>
        <Branch id={second} generations={generations - 1}/>
      </div>
    }
  </div>
}
