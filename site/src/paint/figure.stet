// A flea, drawn from its body. Spring thickens the thighs, weight fills out the belly, curl tucks
// it under, balance lengthens the feelers, and a rare gene colors the shell.
import browser
import math { pi }
import ./pen { Pen, Point, at, blend, cream, disc, gold, ink, line, outline, oval, shape }
import ../rules/body { Body, grow }
import ../rules/flea { Flea }
import ../rules/genes { Gene }

pub data Look { body: Body, shell: List<Text>, hat: Text }

// The angle is in degrees, clockwise. The others go from 0 to 1, but `kick` swings either way.
pub data Pose {
  angle: F64 = 0.0,
  tuck: F64 = 0.0,
  cheer: F64 = 0.0,
  kick: F64 = 0.0,
  is_dazed: Bool = false,
}

pub table color_of(gene: Gene) -> Literal {
  :amber   => "#f0a013"
  :pillbug => "#5b8fd6"
  :velvet  => "#b052c7"
  :comet   => "#22b5a0"
  _        => "#b4612c"
}

// Stepping by the golden angle keeps brothers and sisters far apart in hue.
pub fn hue_of(id: Size) -> Int { (id % 360) * 137 % 360 }

pub fn look_of(flea: Flea) -> Look {
  var shell = flea.genome.rarities().map(gene => Text(color_of(gene)))
  if shell.is_empty() { shell.push(color_of(:coil)) }
  Look { body: grow(flea.genome, 0), shell, hat: "hsl({hue_of(flea.id)} 80% 62%)" }
}

// How far its feet are below its middle when it stands.
pub fn Look.stance(self) -> F64 { 6.0 + F64(@body.legs) * 0.13 }

// Draws a flea about 44 units long, times `scale`, with its middle at `center`.
pub fn paint(pen: Pen, look: Look, center: Point, scale: F64, pose: Pose) {
  pen.save()
  pen.translate(center.x, center.y)
  pen.rotate(pose.angle.to_radians())
  pen.scale(scale, scale)
  paint_small_legs(pen, look, pose)
  paint_belly(pen, look, pose)
  paint_hind_leg(pen, look, pose)
  paint_head(pen, look, pose)
  pen.restore()
}

fn limb(pen: Pen, points: [Point], color: Str, width: F64) {
  line(pen, points, ink, width + 1.6)
  line(pen, points, color, width)
}

fn paint_small_legs(pen: Pen, look: Look, pose: Pose) {
  (floor, swing) = (look.stance(), pose.kick * 4.0)
  middle_foot = at(4.0 - swing, floor).toward(at(4.0, 11.0), pose.tuck)
  limb(pen, [at(2.0, 4.0), at(7.0, middle_foot.y * 0.62), middle_foot], "#d9975c", 1.1)

  hand =
    at(13.0 + swing, floor).toward(at(9.0, 10.0), pose.tuck).toward(at(27.0, -13.0), pose.cheer)
  elbow = at(14.0, hand.y * 0.55).toward(at(22.0, 1.0), pose.cheer)
  limb(pen, [at(8.0, 2.0), elbow, hand], "#d9975c", 1.1)
  disc(pen, hand, 1.7, cream)
}

fn paint_belly(pen: Pen, look: Look, pose: Pose) {
  plumpness = F64(look.body.weight) / 100.0
  (length, depth) = (9.0 + 5.0 * plumpness, 10.5 * plumpness)
  pen.save()
  pen.rotate(-(F64(look.body.curl) - 60.0) * 0.007 - pose.tuck * 0.35)
  pen.translate(6.0 - length, -2.0)
  for i in 0..4 {
    root = at(F64(i) * 5.0 - 9.0, 1.0 - depth * 0.85)
    line(pen, [root, at(root.x - 4.0, root.y - 5.0)], ink, 0.8)
  }

  // Each plate of the shell overlaps the one behind it.
  for i in 0..4 {
    share = 1.0 - F64(i) * 0.2
    oval(
      pen,
      at(length * (1.0 - share), 0.0),
      length * share,
      depth * (0.45 + 0.55 * share),
      look.shell[i % look.shell.size],
    )
    outline(pen, ink, if i == 0 { 1.2 } else { 0.6 })
  }

  oval(pen, at(-1.0, -depth * 0.55), length * 0.5, depth * 0.16, "rgb(255 255 255 / 0.35)")
  pen.restore()
}

fn paint_hind_leg(pen: Pen, look: Look, pose: Pose) {
  (floor, reach) = (look.stance(), F64(look.body.legs) / 100.0)
  hip = at(-2.0, 3.0)
  knee = at(-15.0 * reach, floor * 0.38).toward(at(-9.0 * reach, 10.0), pose.tuck)
  heel = at(-9.0 + pose.kick * 6.0, floor).toward(at(1.0, 13.0), pose.tuck)
  limb(pen, [knee, heel, at(heel.x + 5.0, heel.y)], "#d9975c", 1.6)
  limb(pen, [hip, knee], "#e3a568", F64(look.body.spring) * 0.05 - 0.6)
}

fn paint_head(pen: Pen, look: Look, pose: Pose) {
  pen.translate(blend(13.0, 11.5, pose.tuck), blend(-6.0, -1.0, pose.tuck))
  pen.rotate(pose.tuck * 0.7 - pose.cheer * 0.3)
  feeler = 2.0 + F64(look.body.balance) * 0.06
  for lean in [0.45, 0.95] {
    tip = at(3.0 + feeler * lean, -4.0 - feeler * (1.35 - lean))
    line(pen, [at(3.0, -4.0), tip], "#d9975c", 0.9)
    disc(pen, tip, 1.0, gold)
  }

  // A ruff, the head, and a hat in the flea's own color.
  for i in 0..4 {
    disc(pen, at(F64(i * i) * 0.55 - 6.0, F64(i) * 3.0 - 2.5), 2.7, cream)
  }

  oval(pen, at(0.5, 0.0), 6.6, 6.0, "#cf8447")
  outline(pen, ink, 1.1)
  shape(pen, [at(-5.5, -3.5), at(-5.0, -15.0), at(2.0, -6.0)], look.hat)
  outline(pen, ink, 0.9)
  disc(pen, at(-5.0, -15.0), 1.7, cream)
  paint_face(pen, pose)
}

fn paint_face(pen: Pen, pose: Pose) {
  disc(pen, at(2.4, -1.0), 2.9, "white")
  if pose.is_dazed {
    line(pen, [at(1.0, -2.4), at(3.8, 0.4)], ink, 0.9)
    line(pen, [at(1.0, 0.4), at(3.8, -2.4)], ink, 0.9)
    return
  }

  disc(pen, at(3.2, -1.0), 1.5, ink)
  pen.begin_path()
  pen.arc(3.6, 1.6, 2.4, 0.15 * pi, 0.7 * pi)
  outline(pen, ink, 0.8)
}
