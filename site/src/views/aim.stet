// The button that aims at a stunt, and what the page says while it's aimed at.
import icons { Icon }
import ../game
import ../rules/aim { Nearest, misses }
import ../rules/bookings { Booking }
import ../rules/names { name_of }
import ../screen
import ../words

action toggle_aim(target: Booking) {
  skip if running

  is_new = game.target != target
  game.aim_at(if is_new { some(target) } else { none })
  await sleep(screen.double_click)
  if not is_new { return }
  Window.focus("sights")
  Window.scroll_into_view("measurements")
}

pub view AimButton(target: Booking) {
  <button
    aria-label="Aim at {words.title(target, game.current)}"
    aria-pressed={game.target == target}
    on.click={toggle_aim(target)}
  >
    <Icon name={icons.crosshair}/>"Aim"
  </button>
}

fn describe(nearest: Nearest, target: Booking) -> Text {
  (name, drops) = (name_of(nearest.flea), nearest.jump.energy.with_noun("drop"))
  faults = misses(target.stunt(), nearest.jump).map(miss => words.miss(miss))
  if faults.is_empty() { return "{name} has done it, on {drops}." }
  "{name} is nearest, on {drops}. That jump {words.listed(faults)}."
}

pub view Sights(target: Booking) {
  <div class="sights" id="sights" role="group" tabindex="-1" aria-label="Your aim">
    <header>
      <h2>"Aiming at {words.title(target, game.current)}"</h2>
      <button
        class="small"
        on.click={
          Window.focus("cloud")
          game.aim_at(none)
        }
      >
        "Stop aiming"
      </button>
    </header>
    <p class="hint">{words.players_and_demands(target)}</p>
    <p class="nearest" role="status">
      if game.nearest is some(nearest) {
        {describe(nearest, target)}
      } else {
        "Nobody in the troupe has a record yet."
      }
    </p>
  </div>
}
