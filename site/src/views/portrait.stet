// The small picture that stands for a flea in a list.
import browser
import ../paint/figure { Look, Pose, look_of }
import ../paint/pen { Frame, at }
import ../rules/flea { Flea }

const frame = Frame { width: 110.0, height: 100.0 }

fn paint(canvas: HTMLCanvasElement, look: Look) {
  context = canvas.get_context("2d") else return
  pen.start(context, frame)
  figure.paint(context, look, at(53.0, 94.0 - look.stance() * 1.85), 1.85, Pose {})
}

pub view Portrait(flea: Flea) {
  // A flea's looks never change, so the canvas is painted again only for another flea.
  <canvas
    class="portrait"
    key="{flea.id} {flea.genome.counts}"
    width="220"
    height="200"
    aria-hidden="true"
    on.mount={paint(element, look_of(flea))}
  ></canvas>
}
