// Each act's scenery. Wherever a prop marks a height or a length, it's where the act's rule puts
// it.
import browser
import math { pi }
import ./flight { Camera, turn_marks }
import ./pen {
  Frame, Pen, Point, at, box, circle, cream, dashes, disc, gold, ink, line, outline, oval, scarlet,
  shape, speckle, star, write,
}
import ./tent { floor_drop }
import ../rules/bookings { Booking }
import ../rules/jump { Jump }
import ../rules/stunt { Stunt }
import ../words

// The crew set the props up by `jump`, which is the one that a player is about to make.
pub fn paint(pen: Pen, camera: Camera, booking: Booking, jump: Jump, share: F64, seconds: F64) {
  :act(act) = booking else return paint_hoops(pen, camera, jump, share)
  stunt = act.stunt()
  floor = camera.origin.y + floor_drop
  (bar, shore) = (bar_for(camera, stunt, jump), shore_for(camera, stunt))
  landing = at(camera.along(jump, 1.0).x, floor)
  match act {
    :pratfall => paint_pie(pen, landing, is_hit: share == 1.0)
    :parade => paint_matchbox(pen, bar, floor)
    :bell =>
      paint_bell(pen, bar, is_rung: share > 0.5 and jump.height >= stunt.height, seconds: seconds)
    :teacup => paint_teacup(pen, at(camera.origin.x, floor).toward(shore, 0.5), camera.scale)
    :pinhead => paint_pin(pen, landing)
    :moon => paint_moon(pen, bar)
    :channel => paint_water(pen, at(camera.origin.x + 34.0, floor), shore.x - 18.0, seconds)
    :wheels => paint_sparks(pen, camera.along(jump, share), share, seconds)
    :twins | :double | :triple | :dynasty => paint_hoops(pen, camera, jump, share)
  }
}

// The height to reach or stay under, and the length to pass.
pub fn paint_marks(pen: Pen, camera: Camera, stunt: Stunt, jump: Jump) {
  bar = bar_for(camera, stunt, jump)
  if stunt.height > 0 { paint_bar(pen, bar, words.centimeters(stunt.height)) }
  if stunt.ceiling is some(ceiling) { paint_bar(pen, bar, "under {words.centimeters(ceiling)}") }
  if stunt.distance > 0 {
    paint_flag(pen, shore_for(camera, stunt), words.centimeters(stunt.distance))
  }
}

const band_color = "#3fb8b0"

// A commission's band of height crosses the ring. Each player starts from its own place, so each
// has its own mat for the band of length.
pub fn paint_bands(pen: Pen, frame: Frame, lanes: [Camera], stunt: Stunt) {
  (ceiling, farthest) = (stunt.ceiling else return, stunt.farthest else return)
  corners = lanes.map(lane => {
    (lane.place(F64(stunt.distance), F64(stunt.height)), lane.place(F64(farthest), F64(ceiling)))
  })

  (low, high) = corners.first() else return
  box(pen, at(0.0, high.y), frame.width, low.y - high.y, "rgb(63 184 176 / 0.25)")
  for y in [low.y, high.y] {
    dashes(pen, [at(0.0, y), at(frame.width, y)], band_color, 1.2)
  }

  height = words.band(stunt.height, ceiling)
  write(pen, "{height} high", at(10.0, high.y - 11.0), cream, size: 14.0, align: :left)

  floor = lanes[0].origin.y + floor_drop
  for i, (near, far) in corners {
    box(pen, at(near.x, floor - 4.0 + 7.0 * F64(i)), far.x - near.x, 6.0, band_color)
  }

  length = words.band(stunt.distance, farthest)
  write(pen, "{length} long", at(low.x - 8.0, floor + 6.0), ink, size: 14.0, align: :right)
}

fn bar_for(camera: Camera, stunt: Stunt, jump: Jump) -> Point {
  camera.place(F64(jump.distance) / 2.0, F64(stunt.ceiling else stunt.height))
}

fn shore_for(camera: Camera, stunt: Stunt) -> Point {
  at(camera.place(F64(stunt.distance), 0.0).x, camera.origin.y + floor_drop)
}

fn paint_bar(pen: Pen, middle: Point, label: Str) {
  dashes(
    pen,
    [at(middle.x - 170.0, middle.y), at(middle.x + 170.0, middle.y)],
    "rgb(251 241 217 / 0.6)",
    1.2,
  )
  write(pen, label, at(middle.x - 170.0, middle.y - 11.0), cream, size: 14.0, align: :left)
}

fn paint_flag(pen: Pen, foot: Point, label: Str) {
  top = at(foot.x, foot.y - 92.0)
  line(pen, [foot, top], cream, 2.0)
  shape(pen, [top, at(top.x + 30.0, top.y + 9.0), at(top.x, top.y + 18.0)], scarlet)
  write(pen, label, at(top.x, top.y - 11.0), cream, size: 14.0)
}

fn paint_pie(pen: Pen, spot: Point, is_hit: Bool) {
  (x, y) = (spot.x, spot.y)
  shape(
    pen,
    [at(x - 44.0, y - 6.0), at(x + 44.0, y - 6.0), at(x + 34.0, y + 8.0), at(x - 34.0, y + 8.0)],
    "#b9bcc4",
  )
  for i in -3..=3 {
    disc(pen, at(x + F64(i) * 12.0, y - 9.0 + F64(i * i) * 0.3), 9.0, "#fff3b8")
  }

  if not is_hit { return disc(pen, at(x, y - 21.0), 5.0, scarlet) }
  for i in 0..16 {
    disc(
      pen,
      at(x + 150.0 * (speckle(i + 1) - 0.5), y + 10.0 - 26.0 * speckle(i + 30)),
      3.5,
      "#fff3b8",
    )
  }
}

fn paint_matchbox(pen: Pen, top: Point, floor: F64) {
  (left, lid) = (top.x - 16.0, top.y + floor_drop)
  box(pen, at(left, lid), 32.0, floor - lid, "#e9c33f")
  box(pen, at(left + 4.0, lid + 6.0), 24.0, floor - lid - 12.0, "#1f4f8f")
  pen.save()
  pen.translate(top.x, (lid + floor) / 2.0)
  pen.rotate(-pi / 2.0)
  write(pen, "MATCHES", at(0.0, 1.0), cream, size: min((floor - lid) / 7.0, 16.0), style: "bold")
  pen.restore()
}

fn paint_bell(pen: Pen, clapper: Point, is_rung: Bool, seconds: F64) {
  line(pen, [at(clapper.x, 0.0), at(clapper.x, clapper.y - 46.0)], "#c9a56a", 2.0)
  pen.save()
  pen.translate(clapper.x, clapper.y - 46.0)
  if is_rung { pen.rotate(0.4 * (seconds * 11.0).sin()) }
  disc(pen, at(0.0, 41.0), 5.0, "#a9741a")
  pen.begin_path()
  pen.move_to(-24, 38)
  pen.bezier_curve_to(-10, 26, -20, 0, 0, 0)
  pen.bezier_curve_to(20, 0, 10, 26, 24, 38)
  pen.close_path()
  pen.fill_style = gold
  pen.fill()
  outline(pen, ink, 1.5)
  pen.restore()
}

// The cup is drawn in millimeters, at its real size.
fn paint_teacup(pen: Pen, foot: Point, scale: F64) {
  pen.save()
  pen.translate(foot.x, foot.y)
  pen.scale(scale, scale)
  oval(pen, at(0.0, -2.0), 66.0, 5.0, "#dfe6ee")
  circle(pen, at(46.0, -38.0), 14.0, "#f4f6fa", 5.0)
  pen.begin_path()
  pen.ellipse(0, -60, 44, 56, 0, 0, pi)
  pen.fill_style = "#f4f6fa"
  pen.fill()
  oval(pen, at(0.0, -60.0), 44.0, 5.0, "#9a5a24")
  outline(pen, gold, 1.5)
  for i in -2..=2 { star(pen, at(F64(i) * 15.0, -38.0), 5.0, "#3567b5") }
  pen.restore()
}

fn paint_pin(pen: Pen, head: Point) {
  oval(pen, at(head.x, head.y + 24.0), 40.0, 15.0, scarlet)
  line(pen, [head, at(head.x, head.y + 18.0)], "#dfe6ee", 3.0)
  oval(pen, at(head.x, head.y + 2.0), 17.0, 4.0, "white")
}

fn paint_moon(pen: Pen, top: Point) {
  (radius, center) = (44.0, at(top.x, top.y + floor_drop + 44.0))
  disc(pen, center, radius + 12.0, "rgb(255 244 200 / 0.12)")
  disc(pen, center, radius, "#fff1bd")
  for i in 1..7 {
    crater = at(center.x + 56.0 * (speckle(i) - 0.5), center.y + 56.0 * (speckle(i + 9) - 0.5))
    disc(pen, crater, 3.0 + 5.0 * speckle(i + 20), "#e8d391")
  }
}

fn paint_water(pen: Pen, start: Point, end: F64, seconds: F64) {
  for (depth, color) in [(-10.0, "#3f8fc9"), (2.0, "#256aa8")] {
    crests = List.filled_by(81, i => {
      at(
        start.x + (end - start.x) * F64(i) / 80.0,
        start.y + depth + 3.0 * (F64(i) * 0.9 + seconds * 3.0 + depth).sin(),
      )
    })

    shape(pen, crests + [at(end, start.y + 30.0), at(start.x, start.y + 30.0)], color)
  }
}

fn paint_sparks(pen: Pen, flea: Point, share: F64, seconds: F64) {
  if share <= 0.0 or share >= 1.0 { return }
  for i in 0..36 {
    (angle, reach) = (seconds * 9.0 + F64(i) * 2.2, 22.0 + F64(i) * 1.5)
    star(
      pen,
      at(flea.x + reach * angle.cos(), flea.y + reach * angle.sin()),
      5.0 - F64(i) * 0.1,
      gold,
    )
  }
}

// A hoop lights up as each turn is completed.
fn paint_hoops(pen: Pen, camera: Camera, jump: Jump, share: F64) {
  for mark in turn_marks(jump) {
    circle(
      pen,
      camera.along(jump, mark),
      30.0,
      if share >= mark { gold } else { "rgb(251 241 217 / 0.3)" },
      3.0,
    )
  }
}
