// The inside of the big top: its canvas, the sawdust, and the rulers that jumps are read against.
import browser
import ./flight { Camera }
import ./pen { Frame, Pen, at, box, cream, disc, gold, line, scarlet, shape, speckle, write }

// An arc is the path of a flea's middle, so the floor is this far below its ends.
pub const floor_drop = 19.0

pub fn paint(pen: Pen, frame: Frame, camera: Camera) {
  floor = camera.origin.y + floor_drop
  paint_walls(pen, frame, floor)
  paint_bunting(pen, frame)
  paint_sawdust(pen, frame, floor)
}

fn paint_walls(pen: Pen, frame: Frame, floor: F64) {
  box(pen, at(0.0, 0.0), frame.width, frame.height, "#1b1630")
  peak = at(frame.width / 2.0, -420.0)
  for i in -9..9 {
    left = peak.x + F64(i) * 150.0
    shape(pen, [peak, at(left, floor), at(left + 75.0, floor)], "#2c1a38")
  }

  glow = pen.create_radial_gradient(peak.x, floor, 0, peak.x, floor, frame.width * 0.6)
  glow.add_color_stop(0, "rgb(255 190 110 / 0.26)")
  glow.add_color_stop(1, "rgb(255 190 110 / 0)")
  pen.fill_style = glow
  pen.fill_rect(0, 0, frame.width, floor)
}

fn paint_bunting(pen: Pen, frame: Frame) {
  colors = [scarlet, gold, cream, "#2f8f8a"]
  for i in 0..(frame.width / 20.0).to_int_clamped(0, 200) {
    (left, right) = (F64(i) * 20.0, F64(i + 1) * 20.0)
    tip = at(left + 10.0, sag(left + 10.0) + 13.0)
    shape(pen, [at(left + 2.0, sag(left)), at(right - 2.0, sag(right)), tip], colors[i % 4])
  }
}

// How far the bunting's string hangs down, between hooks that are 200 units apart.
fn sag(x: F64) -> F64 {
  share = x.floor_mod(200.0) / 200.0
  48.0 * share * (1.0 - share) - 1.0
}

fn paint_sawdust(pen: Pen, frame: Frame, floor: F64) {
  top = floor - 8.0
  sand = pen.create_linear_gradient(0, top, 0, frame.height)
  sand.add_color_stop(0, "#c89a58")
  sand.add_color_stop(1, "#efcf92")
  pen.fill_style = sand
  pen.fill_rect(0, top, frame.width, frame.height - top)
  for i in 0..110 {
    grain = at(speckle(i) * frame.width, top + 2.0 + speckle(i + 500) * (frame.height - top))
    disc(pen, grain, 0.8, "rgb(120 75 25 / 0.3)")
  }

  for i in 0..=(frame.width / 40.0).to_int_clamped(0, 200) {
    box(
      pen,
      at(F64(i) * 40.0, frame.height - 12.0),
      40.0,
      12.0,
      if i % 2 == 0 { scarlet } else { cream },
    )
  }

  box(pen, at(0.0, frame.height - 14.0), frame.width, 2.5, gold)
}

// Each mark's length in millimeters, and its label. They thin out as the camera draws back.
fn ruler_marks(scale: F64) -> List<(Int, Text)> {
  step = if scale > 0.9 { 50 } else if scale > 0.45 { 100 } else { 200 }
  List.filled_by(40, i => (i * step, "{i * step / 10}{if i == 1 { " cm" } else { "" }}"))
}

expect ruler_marks(1.0)[..3] == [(0, "0"), (50, "5 cm"), (100, "10")]
expect ruler_marks(0.5)[3] == (300, "30")

pub fn paint_rulers(pen: Pen, frame: Frame, camera: Camera) {
  floor = camera.origin.y + floor_drop
  for (length, label) in ruler_marks(camera.scale) {
    mark = camera.place(F64(length), F64(length))
    if length > 0 and mark.y > 34.0 {
      line(pen, [at(44.0, mark.y), at(frame.width, mark.y)], "rgb(251 241 217 / 0.1)", 1.0)
      write(pen, label, at(38.0, mark.y), "rgb(251 241 217 / 0.7)", size: 12.0, align: :right)
    }

    if mark.x < frame.width - 14.0 {
      line(pen, [at(mark.x, floor + 19.0), at(mark.x, floor + 24.0)], "#6b4420", 1.0)
      write(pen, label, at(mark.x, floor + 33.0), "#6b4420", size: 12.0)
    }
  }
}
