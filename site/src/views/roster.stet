// The whole troupe at a glance, with how much energy each flea has.
import ./drops { Drops }
import ./portrait { Portrait }
import ../game
import ../rules/names { name_of }

pub view Roster() {
  <ul class="roster" aria-label="The troupe">
    for flea in game.troupe key flea.id {
      <li>
        <button
          class="plain"
          class.is-parent={game.is_parent(flea.id)}
          aria-label={name_of(flea.id)}
          aria-pressed={flea.id == game.chosen.id}
          on.click={game.study_then_pick(flea.id)}
        >
          <Portrait flea={flea}/>
          if flea.is_kept { <span class="kept" aria-hidden="true">"♥"</span> }
          <span class="name">{name_of(flea.id)}</span>
          <Drops energy={flea.energy}/>
        </button>
      </li>
    }
  </ul>
}
