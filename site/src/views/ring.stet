// The ring, where rehearsals are watched, and the buttons that are for the whole troupe.
import browser
import icons { Icon }
import ../game
import ../paint/figure { look_of }
import ../paint/flight { camera_for }
import ../paint/pen { Frame, Pen, sharpness }
import ../paint/tent
import ../paint/traces { Flyer }
import ../screen

live frame = Frame { width: if screen.is_narrow { 440.0 } else { 820.0 }, height: 350.0 }

live flyers: List<Flyer> = match game.scene {
  :lineup => []
  :troupe(attempts) => attempts.map(attempt => Flyer {
    look: look_of(game.current.fleas[attempt.flea]),
    jump: attempt.jump,
  })
}

live looks = game.troupe.map(flea => look_of(flea))

live camera = camera_for(
  @frame,
  @flyers.map(flyer => Int(flyer.jump.height)).max() else 150,
  @flyers.map(flyer => Int(flyer.jump.distance)).max() else 450,
)

fn animate(canvas: HTMLCanvasElement) {
  context = canvas.get_context("2d") else return
  var scene_number = -1, started = 0.0
  loop {
    now = await Window.next_frame()
    if scene_number != game.scene_number { (scene_number, started) = (game.scene_number, now) }

    // Someone who has asked for less motion sees each scene as it ends.
    paint(context, if screen.prefers_stillness() { 60.0 } else { (now - started) / 1000.0 })
  }
}

fn paint(context: Pen, seconds: F64) {
  pen.start(context, @frame)
  tent.paint(context, @frame, @camera)
  tent.paint_rulers(context, @frame, @camera)
  match game.scene {
    :lineup => traces.paint_lineup(context, @camera, @frame.width, @looks, seconds)
    :troupe(_) => traces.paint_troupe(context, @camera, @flyers, seconds)
  }
}

pub view Ring() {
  live feast_price = game.current.feast_price()

  <section class="ring" aria-label="The ring">
    <canvas
      id="ring"
      width={(@frame.width * sharpness).to_int_clamped()}
      height={(@frame.height * sharpness).to_int_clamped()}
      role="img"
      aria-label="The ring, with {@flyers.size.with_noun("traced jump")}"
      on.mount={await animate(element)}
    ></canvas>
    <div class="toolbar">
      <button
        disabled={game.troupe.all(flea => flea.energy == 0)}
        on.click={game.rehearse_everyone()}
      >
        <Icon name={icons.rotate_cw}/>"Rehearse everyone"
      </button>
      <button disabled={@feast_price == 0 or game.current.purse == 0} on.click={game.feast()}>
        <Icon name={icons.droplet}/>"Feed everyone"
        <span class="price">"{min(@feast_price, game.current.purse)}p"</span>
      </button>
    </div>
  </section>
}
