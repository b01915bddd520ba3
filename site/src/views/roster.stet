// The whole troupe at a glance, with how much energy each flea has.
import ./portrait { Drops, Portrait }
import ../game
import ../rules/names { name_of }

pub view Roster() {
  <ul class="roster" aria-label="The troupe">
    for flea in game.troupe key flea.id {
      <li>
        <button
          class="plain"
          aria-label={name_of(flea.id)}
          aria-pressed={flea.id == game.chosen.id}
          on.click={game.choose(flea.id)}
        >
          <Portrait flea={flea}/>
          <span class="name">{name_of(flea.id)}</span>
          <Drops energy={flea.energy}/>
        </button>
      </li>
    }
  </ul>
}
