// One flea's jump, laid out for study like a photograph taken by strobe light.
import browser
import math { pi }
import ./figure
import ./flight { Camera, lean, pose_in_air, seconds_aloft, share_done }
import ./pen { Frame, Pen, at, cream, dashes, line, write }
import ./traces { Flyer, paint_flyer, paint_trace, paint_turns }
import ../rules/jump { Jump, Landing }
import ../words

const exposures = 10

// The flea waits this many seconds before it jumps.
pub const windup = 0.3

pub table color_of(landing: Landing) -> Literal {
  :stuck    => "#7fdc9a"
  :stumbled => "#f7cf6b"
  _         => "#ff8f80"
}

// `others` are the same flea's jumps at other levels of energy.
pub fn paint(pen: Pen, frame: Frame, camera: Camera, flyer: Flyer, others: [Jump], seconds: F64) {
  for other in others {
    dashes(pen, camera.arc(other, 1.0), "rgb(251 241 217 / 0.3)", 1.0)
  }

  // The first jump lays down the picture, and then the flea goes over it again and again.
  jump = flyer.jump
  share = share_done(jump, seconds - windup)
  paint_trace(pen, camera, flyer, share, 2.2)
  paint_exposures(pen, camera, flyer, share)
  paint_turns(pen, camera, jump, share, 9.0)
  if share == 1.0 { paint_verdict(pen, frame, camera, jump) }
  paint_flyer(pen, camera, flyer, since_takeoff(jump, seconds), 1.15)
}

fn since_takeoff(jump: Jump, seconds: F64) -> F64 {
  seconds.floor_mod(seconds_aloft(jump) + 3.0) - windup
}

// The moment to show if the picture has to be still.
pub fn ending(jump: Jump) -> F64 { windup + seconds_aloft(jump) + 2.0 }

fn paint_exposures(pen: Pen, camera: Camera, flyer: Flyer, share: F64) {
  pen.global_alpha = 0.55
  for i in 1..exposures {
    moment = F64(i) / F64(exposures)
    if moment > share { break }
    place = camera.along(flyer.jump, moment)
    figure.paint(pen, flyer.look, place, 0.85, pose_in_air(flyer.jump, moment))
  }

  pen.global_alpha = 1.0
}

// The wedge is the lean that the flea's poise can save, and the needle is the lean that it had.
fn paint_verdict(pen: Pen, frame: Frame, camera: Camera, jump: Jump) {
  spot = camera.along(jump, 1.0)
  (radius, color) = (46.0, color_of(jump.landing()))
  spread = F64(max(jump.poise, 0)).to_radians()
  pen.begin_path()
  pen.move_to(spot.x, spot.y)
  pen.arc(spot.x, spot.y, radius, -pi / 2.0 - spread, -pi / 2.0 + spread)
  pen.fill_style = "rgb(127 220 154 / 0.3)"
  pen.fill()
  needle = lean(jump).to_radians()
  tip = at(spot.x + (radius + 6.0) * needle.sin(), spot.y - (radius + 6.0) * needle.cos())
  line(pen, [spot, tip], color, 2.5)

  right = frame.width - 14.0
  write(pen, jump.landing().words, at(right, 46.0), color, size: 19.0, align: :right, style: "bold")
  write(pen, "{words.angle(jump.tilt())} off upright", at(right, 66.0), cream, align: :right)
  write(pen, "poise {words.angle(jump.poise)}", at(right, 83.0), cream, align: :right)
}
