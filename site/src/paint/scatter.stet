// The cloud of measurements, drawn on graph paper.
import browser
import ./chart { Chart, bottom_right, top_left, trend }
import ./figure { Look }
import ./pen {
  Pen, Point, at, box, circle, cream, dashes, disc, ink, line, outline, shape, star, write,
}
import ./target
import ../rules/jump { most_poise }
import ../rules/stunt { Stunt }

const faded_ink = "#705541"

pub data Dot {
  flea: Size,
  name: Text,
  point: Point,
  look: Look,
  is_rare: Bool,
  is_retired: Bool,
  is_parent: Bool,
}

pub fn paint_paper(pen: Pen, plot: Chart) {
  // The numbers have paper of their own, since forced colors may turn the panel black.
  box(pen, at(0.0, 0.0), chart.frame.width, chart.frame.height, cream)
  box(pen, top_left, bottom_right.x - top_left.x, bottom_right.y - top_left.y, "#fffaf0")
  if plot.across.measure == :turns and plot.up.measure == :poise { paint_landings(pen, plot) }
  for mark in plot.across.marks() {
    foot = plot.place(mark, plot.up.low)
    line(pen, [foot, at(foot.x, top_left.y)], "rgb(112 85 65 / 0.16)", 1.0)
    write(pen, label(mark), at(foot.x, foot.y + 12.0), faded_ink, size: 12.0)
  }

  for mark in plot.up.marks() {
    edge = plot.place(plot.across.low, mark)
    line(pen, [edge, at(bottom_right.x, edge.y)], "rgb(112 85 65 / 0.16)", 1.0)
    write(pen, label(mark), at(edge.x - 6.0, edge.y), faded_ink, size: 12.0, align: :right)
  }
}

fn label(mark: F64) -> Text {
  mark.to_fixed(if mark == mark.round() { 0 } else { 1 })
}

// A flea sticks its landing if it has more poise than it's degrees from a whole turn, which is a
// wedge above each whole number. Only the right half of the third wedge is a triple.
fn paint_landings(pen: Pen, plot: Chart) {
  pen.save()
  pen.begin_path()
  pen.rect(top_left.x, top_left.y, bottom_right.x - top_left.x, bottom_right.y - top_left.y)
  pen.clip()
  for whole in 0..=plot.across.high.ceil().to_int_clamped(0, 10) {
    turn = F64(whole)
    shape(pen, half_wedge(plot, turn, -1.0), if whole > 3 { "#fbe29a" } else { "#dcefd5" })
    shape(pen, half_wedge(plot, turn, 1.0), if whole >= 3 { "#fbe29a" } else { "#dcefd5" })
  }

  pen.restore()
  corner = plot.place(3.0, plot.up.high)
  write(
    pen,
    "Triple!",
    at(corner.x + 4.0, corner.y + 12.0),
    "#7a4a00",
    align: :left,
    style: "bold italic",
  )
}

fn half_wedge(plot: Chart, turn: F64, side: F64) -> List<Point> {
  poise = F64(most_poise)
  [plot.place(turn, 0.0), plot.place(turn + side * poise / 360.0, poise), plot.place(turn, poise)]
}

pub fn paint_target(pen: Pen, plot: Chart, stunt: Stunt) {
  (from, to) = target.corners(plot, stunt)
  pen.save()
  pen.begin_path()
  pen.rect(from.x, from.y, to.x - from.x, to.y - from.y)
  pen.clip()

  // The shapes are filled as one, so that the shade is no darker where they overlap.
  pen.begin_path()
  for points in target.landings(plot, stunt.finish) {
    pen.move_to(points[0].x, points[0].y)
    for point in points { pen.line_to(point.x, point.y) }
  }

  pen.fill_style = "rgb(53 103 181 / 0.3)"
  pen.fill()
  pen.restore()
}

// The nearest jump may be a tired one, and so not where its flea's dot is.
pub fn paint_nearest(pen: Pen, dot: Point, jump: Point) {
  dashes(pen, [dot, jump], "#1f4f8f", 1.2)
  for slope in [-7.0, 7.0] {
    line(pen, [at(jump.x - 7.0, jump.y - slope), at(jump.x + 7.0, jump.y + slope)], "#1f4f8f", 2.0)
  }
}

// The pattern is that of the ordinary fleas, so the rare ones can be seen to break it.
pub fn paint_pattern(pen: Pen, dots: [Dot]) {
  (from, to) = trend(dots.filter(dot => not dot.is_rare).map(dot => dot.point)) else return
  line(pen, [from, to], "rgb(112 85 65 / 0.1)", 30.0)
  dashes(pen, [from, to], faded_ink, 1.2)
}

pub fn paint_prospects(pen: Pen, points: [Point]) {
  for point in points { disc(pen, point, 2.6, "rgb(214 51 108 / 0.3)") }
}

pub fn paint_dots(pen: Pen, dots: [Dot]) {
  for dot in dots {
    if dot.is_retired { disc(pen, dot.point, 2.0, "rgb(112 85 65 / 0.4)") }
  }

  for dot in dots {
    if dot.is_retired { continue }
    if dot.is_parent { circle(pen, dot.point, 9.5, "#d6336c", 3.5) }
    if dot.is_rare {
      star(pen, dot.point, 9.0, dot.look.shell[0])
    } else {
      disc(pen, dot.point, 5.0, dot.look.hat)
    }

    outline(pen, ink, 1.1)
  }
}

pub fn paint_name(pen: Pen, dot: Dot) {
  circle(pen, dot.point, 12.0, ink, 1.8)
  half_width = F64(dot.name.size) * 4.0
  x = dot.point.x.clamp(half_width, chart.frame.width - half_width)
  place = at(x, dot.point.y + if dot.point.y < 40.0 { 22.0 } else { -22.0 })

  // A halo keeps the name readable, and hides less of the cloud than a label would.
  for (dx, dy) in [(-1.5, 0.0), (1.5, 0.0), (0.0, -1.5), (0.0, 1.5)] {
    write(pen, dot.name, at(place.x + dx, place.y + dy), "#fffaf0", size: 14.0, style: "bold")
  }

  write(pen, dot.name, place, ink, size: 14.0, style: "bold")
}
