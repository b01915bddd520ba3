// Fleas that are standing about in the ring, and new ones as they hatch there.
import browser
import ./figure { Look, Pose }
import ./flight { Camera }
import ./pen {
  Frame, Pen, Point, at, box, cream, ease, gold, ink, outline, oval, scarlet, shape, star, write,
}
import ./tent { floor_drop }

// The `i`th of `count` places along the floor.
fn spot(frame: Frame, camera: Camera, i: Int, count: Int, gap: F64) -> Point {
  at(frame.width / 2.0 + gap * (F64(i) - F64(count - 1) / 2.0), camera.origin.y + floor_drop)
}

// The beat makes it sway, and wave now and then.
fn paint_standing(pen: Pen, look: Look, feet: Point, scale: F64, beat: F64) {
  pose = Pose { angle: 3.0 * beat.sin(), cheer: ease((beat / 2.0).sin(), 0.6, 1.0) }
  oval(pen, at(feet.x, feet.y + 1.0), 15.0 * scale, 3.0, "rgb(60 30 0 / 0.25)")
  figure.paint(pen, look, at(feet.x, feet.y - look.stance() * scale), scale, pose)
}

pub fn paint_troupe(pen: Pen, frame: Frame, camera: Camera, looks: [Look], seconds: F64) {
  gap = min((frame.width - 60.0) / F64(max(looks.size, 1)), 105.0)
  for i, look in looks {
    feet = spot(frame, camera, i, looks.size, gap)
    paint_standing(pen, look, feet, (gap / 50.0).clamp(0.6, 2.0), seconds * 2.2 - F64(i) * 0.55)
  }
}

// A ribbon that hangs over the troupe each morning.
pub fn paint_banner(pen: Pen, frame: Frame, heading: Str, motto: Str) {
  (x, y) = (frame.width / 2.0, frame.height * 0.37)
  size = min(frame.width / 23.0, 27.0)
  (reach, depth) = (size * 8.4, size * 0.95)
  for side in [-1.0, 1.0] {
    (root, tip, top) = (x + side * (reach - 16.0), x + side * (reach + 40.0), y - depth + 12.0)
    notch = at(tip - side * 16.0, top + depth)
    shape(
      pen,
      [at(root, top), at(tip, top), notch, at(tip, top + 2.0 * depth), at(root, top + 2.0 * depth)],
      "#7d1a16",
    )
  }

  box(pen, at(x - reach, y - depth), 2.0 * reach, 2.0 * depth, scarlet)
  write(pen, motto, at(x, y + 1.0), cream, size: size, style: "bold italic")
  write(
    pen,
    "★  {heading}  ★",
    at(x, y - depth - size * 0.8),
    gold,
    size: size * 0.8,
    style: "bold",
  )
}

pub fn paint_one(pen: Pen, frame: Frame, camera: Camera, look: Look, seconds: F64) {
  paint_standing(pen, look, spot(frame, camera, 0, 1, 0.0), 2.8, seconds * 2.2)
}

pub data Hatchling { name: Text, look: Look, is_rare: Bool }

pub fn seconds_in_egg(position: Int) -> F64 { 0.6 + 0.3 * F64(position) }

pub fn paint_hatching(pen: Pen, frame: Frame, camera: Camera, clutch: [Hatchling], seconds: F64) {
  gap = min(frame.width / 4.4, 150.0)
  for i, chick in clutch {
    feet = spot(frame, camera, i, clutch.size, gap)
    age = seconds - seconds_in_egg(i)
    if age < 0.0 {
      paint_egg(pen, feet, (seconds * 20.0 + F64(i)).sin() * 0.25 * ease(age, -0.7, 0.0))
      continue
    }

    paint_standing(pen, chick.look, feet, gap / 65.0 * (0.5 + 0.5 * ease(age, 0.0, 0.2)), age * 3.0)
    write(pen, chick.name, at(feet.x, feet.y - 118.0), cream, size: 19.0, style: "bold")
    if chick.is_rare {
      star(pen, at(feet.x, feet.y - 148.0), 13.0 + 2.0 * (age * 5.0).sin(), gold)
    }
  }
}

fn paint_egg(pen: Pen, feet: Point, wobble: F64) {
  pen.save()
  pen.translate(feet.x, feet.y)
  pen.rotate(wobble)
  oval(pen, at(0.0, -29.0), 22.0, 30.0, cream)
  outline(pen, ink, 1.5)
  oval(pen, at(-8.0, -40.0), 4.0, 8.0, "white")
  pen.restore()
}
