// Where a jumping flea is on the screen at each moment. Nothing here draws.
import ./figure { Pose }
import ./pen { Frame, Point, at, blend, ease }
import ../rules/jump { Jump, milliseconds_aloft }

// A real jump is over in a third of a second.
const slow_motion = 5.0

// Turns millimeters from the springboard into places in a picture. The scale is the same both ways,
// so that an arc has its true shape.
pub data Camera { origin: Point, scale: F64 }

// Shows at least this height and distance, with margins for the rulers and for the flea itself.
pub fn camera_for(frame: Frame, height: Int, distance: Int) -> Camera {
  (tall, wide) = (F64(max(height, 100)), F64(max(distance, 200)))
  floor = frame.height - 76.0
  scale = min((floor - 66.0) / tall, (frame.width - 140.0) / wide)
  Camera { origin: at((frame.width - wide * scale) / 2.0, floor), scale }
}

pub fn Camera.place(self, distance: F64, height: F64) -> Point {
  at(@origin.x + distance * @scale, @origin.y - height * @scale)
}

// The point on a jump's arc when this share of it is done.
pub fn Camera.along(self, jump: Jump, share: F64) -> Point {
  @place(F64(jump.distance) * share, 4.0 * F64(jump.height) * share * (1.0 - share))
}

pub fn Camera.arc(self, jump: Jump, share: F64) -> List<Point> {
  List.filled_by(41, step => @along(jump, share * F64(step) / 40.0))
}

pub fn seconds_aloft(jump: Jump) -> F64 {
  F64(max(milliseconds_aloft(jump.height), 1)) * slow_motion / 1000.0
}

pub fn share_done(jump: Jump, seconds: F64) -> F64 {
  (seconds / seconds_aloft(jump)).clamp(0.0, 1.0)
}

// The share of the jump at which each turn is completed.
pub fn turn_marks(jump: Jump) -> List<F64> {
  List.filled_by(jump.somersaults(), turn => F64(turn + 1) * 360.0 / F64(jump.degrees))
}

// The flea's angle as it comes down: negative if it's short of a turn, and positive if it's past.
pub fn lean(jump: Jump) -> F64 {
  if jump.degrees % 360 <= 180 { F64(jump.tilt()) } else { -F64(jump.tilt()) }
}

pub fn pose_in_air(jump: Jump, share: F64) -> Pose {
  Pose { angle: F64(jump.degrees) * share, tuck: ease(share, 0.02, 0.18) - ease(share, 0.82, 0.98) }
}

// The pose this many seconds after takeoff, or before it if that's negative.
pub fn pose_at(jump: Jump, seconds: F64) -> Pose {
  if seconds < 0.0 { return Pose {} }
  since = seconds - seconds_aloft(jump)
  if since < 0.0 { return pose_in_air(jump, share_done(jump, seconds)) }

  (from, settled) = (lean(jump), ease(since, 0.0, 0.25))
  flailing = (since * 18.0).sin() * (-since * 0.9).exp()
  match jump.landing() {
    :stuck => Pose { angle: from * (1.0 - settled), cheer: ease(since, 0.15, 0.4) }
    :stumbled => Pose { angle: from * (since * 9.0).cos() * (-since * 2.5).exp(), kick: flailing }
    :sprawled => Pose { angle: blend(from, 80.0.copysign(from), settled), is_dazed: true }
    :on_back => Pose {
      angle: blend(from, 180.0.copysign(from), settled),
      kick: flailing,
      is_dazed: true,
    }
  }
}
