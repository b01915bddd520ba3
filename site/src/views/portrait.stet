// The small pictures that stand for a flea in a list.
import browser
import ../paint/figure { Look, Pose, look_of }
import ../paint/pen { Frame, at }
import ../rules/flea { Flea }
import ../rules/jump { full_energy }

const frame = Frame { width: 110.0, height: 100.0 }

fn paint(canvas: HTMLCanvasElement, look: Look) {
  context = canvas.get_context("2d") else return
  pen.start(context, frame)
  figure.paint(context, look, at(53.0, 94.0 - look.stance() * 1.85), 1.85, Pose {})
}

pub view Portrait(flea: Flea) {
  // A flea's looks never change, so the canvas is painted again only for another flea.
  <canvas
    class="portrait"
    key="{flea.id} {flea.genome.counts}"
    width="220"
    height="200"
    aria-hidden="true"
    on.mount={paint(element, look_of(flea))}
  ></canvas>
}

pub view Drops(energy: Int) {
  <span class="drops" role="img" aria-label="{energy} of {full_energy} drops">
    for drop in 0..full_energy {
      <i class.full={drop < energy}></i>
    }
  </span>
}
