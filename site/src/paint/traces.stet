// Jumps in the ring: the flea in the air, and the chalk line that it leaves.
import browser
import ./figure { Look }
import ./flight { Camera, pose_at, share_done, turn_marks }
import ./pen { Pen, at, disc, ease, gold, ink, line, oval, star, write }
import ./tent { floor_drop }
import ../rules/jump { Jump }

pub data Flyer { look: Look, jump: Jump }

// In a troupe's rehearsal, each flea goes this many seconds after the last.
pub const stagger = 0.16

pub fn paint_trace(pen: Pen, camera: Camera, flyer: Flyer, share: F64, width: F64) {
  if share > 0.0 {
    line(pen, camera.arc(flyer.jump, share), flyer.look.hat, width)
  }
}

// A numbered bead on the arc for each turn that's complete so far.
pub fn paint_turns(pen: Pen, camera: Camera, jump: Jump, share: F64, radius: F64) {
  for turn, mark in turn_marks(jump) {
    if mark > share { break }
    bead = camera.along(jump, mark)
    disc(pen, bead, radius, gold)
    write(pen, "{turn + 1}", bead, ink, size: radius * 1.5, style: "bold")
  }
}

// The flea itself, this many seconds after takeoff.
pub fn paint_flyer(pen: Pen, camera: Camera, flyer: Flyer, seconds: F64, scale: F64) {
  pose = pose_at(flyer.jump, seconds)
  middle = camera.along(flyer.jump, share_done(flyer.jump, seconds))
  oval(
    pen,
    at(middle.x, camera.origin.y + floor_drop + 1.0),
    15.0 * scale,
    3.0,
    "rgb(60 30 0 / 0.25)",
  )

  // Whatever its size, a flea has to touch the floor with its feet, or else with its back.
  reach = if pose.is_dazed { 14.0 } else { flyer.look.stance() }
  center = at(middle.x, middle.y + floor_drop - reach * scale)
  figure.paint(pen, flyer.look, center, scale, pose)
  if pose.is_dazed {
    for i in 0..3 {
      angle = seconds * 4.0 + F64(i) * 2.1
      star(
        pen,
        at(center.x + 13.0 * angle.cos(), center.y - 26.0 * scale + 3.0 * angle.sin()),
        3.5,
        gold,
      )
    }
  }
}

pub fn paint_troupe(pen: Pen, camera: Camera, flyers: [Flyer], seconds: F64) {
  for i, flyer in flyers {
    share = share_done(flyer.jump, seconds - F64(i) * stagger)
    paint_trace(pen, camera, flyer, share, 1.6)
    paint_turns(pen, camera, flyer.jump, share, 5.5)
  }

  for i, flyer in flyers {
    own_time = seconds - F64(i) * stagger
    if own_time >= -stagger { paint_flyer(pen, camera, flyer, own_time, 0.8) }
  }
}
