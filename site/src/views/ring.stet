// The ring, where rehearsals are watched, and the buttons that are for the whole troupe.
import browser
import icons { Icon }
import ../advice
import ../band
import ../game
import ../paint/figure { look_of }
import ../paint/flight { camera_for }
import ../paint/lineup { Hatchling }
import ../paint/pen { Frame, Pen, sharpness }
import ../paint/study
import ../paint/tent
import ../paint/traces { Flyer }
import ../rules/flea { Flea }
import ../rules/jump { Jump }
import ../rules/names { name_of }
import ../screen
import ../words

live frame = if screen.is_narrow {
  Frame { width: 440.0, height: 270.0 }
} else {
  Frame { width: 820.0, height: 350.0 }
}

live flyers: List<Flyer> = match game.scene {
  :lineup | :hatching(_) => []
  :troupe(attempts) =>
    attempts.filter_map(it => flyer(try game.current.fleas.get(it.flea), it.jump))
  :study(energy) =>
    game.chosen.records.filter(it => it.energy == energy).map(it => flyer(game.chosen, it))
}

live looks = game.troupe.map(flea => look_of(flea))

// A study has all of the flea's records in view.
live jumps = if game.scene is :study(_) { game.chosen.records } else { @flyers.map(it => it.jump) }

live camera = camera_for(
  @frame,
  @jumps.map(jump => Int(jump.height)).max() else 150,
  @jumps.map(jump => Int(jump.distance)).max() else 450,
)

live caption: Text = match game.scene {
  :lineup => "{game.troupe.size} fleas, waiting for your word"
  :hatching(clutch) => "Welcome, {words.names(clutch.map(flea => flea.id))}"
  :troupe(_) => describe_rehearsal(@jumps)
  :study(_) => describe_study(name_of(game.chosen.id), @flyers.first()?.jump)
}

fn flyer(flea: Flea, jump: Jump) -> Flyer { Flyer { look: look_of(flea), jump } }

fn hatchling(flea: Flea) -> Hatchling {
  Hatchling { name: name_of(flea.id), look: look_of(flea), is_rare: not flea.genome.is_ordinary() }
}

fn describe_rehearsal(made: [Jump]) -> Text {
  "{made.size} jumped, and {made.count(jump => jump.landing() == :stuck)} stuck the landing"
}

fn describe_study(name: Str, record: Jump?) -> Text {
  jump = record else return "{name}, who has yet to jump"
  "{name} on {jump.energy.with_noun("drop")}: {words.turns(jump.degrees)} turns, so {words.somersaults(jump)}"
}

fn animate(canvas: HTMLCanvasElement) {
  context = canvas.get_context("2d") else return
  var scene_number = -1, started = 0.0
  loop {
    now = await Window.next_frame()
    if game.show is not none { continue }
    if scene_number != game.scene_number {
      (scene_number, started) = (game.scene_number, now)
      strike_up()
    }

    // Someone who has asked for less motion sees each scene as it ends.
    paint(context, if screen.prefers_stillness() { ending() } else { (now - started) / 1000.0 })
  }
}

// A study goes round and round, and every other scene has settled within a minute.
fn ending() -> F64 {
  if game.scene is :study(_) and @flyers.first() is some(star) {
    study.ending(star.jump)
  } else {
    60.0
  }
}

fn strike_up() {
  match game.scene {
    :lineup => {}
    :hatching(clutch) => for i in 0..clutch.size { band.pop(lineup.seconds_in_egg(i)) }
    :troupe(_) => for i, it in @flyers { band.boing(it.jump.height, F64(i) * traces.stagger) }
    :study(_) => for it in @flyers { band.boing(it.jump.height, study.windup) }
  }
}

fn paint(context: Pen, seconds: F64) {
  pen.start(context, @frame)
  tent.paint(context, @frame, @camera)
  if not @flyers.is_empty() { tent.paint_rulers(context, @frame, @camera) }
  match game.scene {
    :lineup => {
      lineup.paint_banner(context, @frame, "Day {game.current.day}", advice.ambition(game.current))
      lineup.paint_troupe(context, @frame, @camera, @looks, seconds)
    }
    :hatching(clutch) =>
      lineup.paint_hatching(context, @frame, @camera, clutch.map(it => hatchling(it)), seconds)
    :troupe(_) => traces.paint_troupe(context, @camera, @flyers, seconds)
    :study(_) => if @flyers.first() is some(star) {
      study.paint(context, @frame, @camera, star, @jumps, seconds)
    } else {
      lineup.paint_one(context, @frame, @camera, look_of(game.chosen), seconds)
    }
  }
}

pub view Ring() {
  live feast_price = game.current.feast_price()

  <section class="ring" aria-label="The ring">
    <canvas
      id="ring"
      width={(@frame.width * sharpness).to_int_clamped()}
      height={(@frame.height * sharpness).to_int_clamped()}
      role="img"
      aria-label="The ring, with {@flyers.size.with_noun("traced jump")}"
      on.mount={await animate(element)}
    ></canvas>
    <div class="toolbar">
      <button
        class.primary={game.beginners.size == game.troupe.size}
        disabled={game.troupe.all(flea => flea.energy == 0)}
        on.click={game.rehearse_everyone()}
      >
        <Icon name={icons.rotate_cw}/>"Rehearse everyone"
      </button>
      <button disabled={@feast_price == 0 or game.current.purse == 0} on.click={game.feast()}>
        <Icon name={icons.droplet}/>"Feed everyone"
        <span class="price">{words.pence(min(@feast_price, game.current.purse))}</span>
      </button>
      <p class="caption" role="status">{@caption}</p>
    </div>
  </section>
}
