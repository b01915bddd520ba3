// The evening show: the acts under a spotlight, the audience, and the final bow.
import browser
import ./figure { Look }
import ./flight { Camera, camera_for, seconds_aloft, share_done }
import ./lineup
import ./pen { Frame, Pen, Point, at, box, cream, disc, gold, oval, scarlet, speckle, write }
import ./props
import ./tent
import ./traces { Flyer, paint_flyer, paint_trace, paint_turns }
import ../rules/bookings { Booking }

// An act or a commission as it's played. `idlers` are the players that were too tired to jump.
pub data PlayedBooking { booking: Booking, flyers: List<Flyer>, idlers: List<Look>, came_off: Bool }

// These are in seconds.
pub const drum_roll = 1.3
pub const applause = 2.2

// Players stand this far apart.
const spacing = 52.0

pub fn PlayedBooking.lands_at(self) -> F64 {
  drum_roll + (@flyers.map(flyer => seconds_aloft(flyer.jump)).max() else 0.5)
}

// How long the audience has been cheering. It's negative before the landing, and after a flop.
fn PlayedBooking.cheering(self, seconds: F64) -> F64 {
  if @came_off { seconds - @lands_at() } else { -1.0 }
}

test "the audience cheers only a booking that came off, and only once it's over" {
  played = PlayedBooking { booking: :act(:bell), flyers: [], idlers: [], came_off: true }
  expect played.cheering(drum_roll) < 0.0 and played.cheering(9.0) > 0.0
  expect PlayedBooking { ..played, came_off: false }.cheering(9.0) < 0.0
}

// The camera takes in both what the booking asks for and what its players do.
fn camera_of(played: PlayedBooking, frame: Frame) -> Camera {
  stunt = played.booking.stunt()
  var height = max(stunt.height, stunt.ceiling else 0)
  var distance = stunt.farthest else stunt.distance
  for flyer in played.flyers {
    (height, distance) = (max(height, flyer.jump.height), max(distance, flyer.jump.distance))
  }

  width = frame.width - spacing * F64(played.booking.players() - 1)
  camera_for(Frame { width, height: frame.height - 14.0 }, height + height / 8, distance)
}

fn lane(camera: Camera, player: Int) -> Camera {
  Camera { ..camera, origin: at(camera.origin.x + spacing * F64(player), camera.origin.y) }
}

pub fn paint_booking(pen: Pen, frame: Frame, played: PlayedBooking, seconds: F64) {
  (camera, since_takeoff) = (camera_of(played, frame), seconds - drum_roll)
  tent.paint(pen, frame, camera)
  if played.flyers.get(played.flyers.size / 2) is some(lead) {
    middle = lane(camera, played.flyers.size / 2)
    paint_spotlight(pen, frame, middle.along(lead.jump, share_done(lead.jump, since_takeoff)))
    if played.booking is :act(act) { props.paint_marks(pen, middle, act.stunt(), lead.jump) }
  }

  if played.booking is :commission(letter) {
    lanes = List.filled_by(letter.rank.players, i => lane(camera, i))
    props.paint_bands(pen, frame, lanes, letter.stunt())
  }

  for i, flyer in played.flyers {
    share = share_done(flyer.jump, since_takeoff)
    props.paint(pen, lane(camera, i), played.booking, flyer.jump, share, seconds)
    paint_trace(pen, lane(camera, i), flyer, share, 2.0)
    paint_turns(pen, lane(camera, i), flyer.jump, share, 11.0)
  }

  for i, flyer in played.flyers {
    paint_flyer(pen, lane(camera, i), flyer, since_takeoff, 1.35)
  }

  for i, look in played.idlers {
    paint_sleeper(pen, lane(camera, played.flyers.size + i), look)
  }

  paint_house(pen, frame, played.cheering(seconds))
}

fn paint_sleeper(pen: Pen, camera: Camera, look: Look) {
  place = at(camera.origin.x, camera.origin.y + 2.0)
  figure.paint(pen, look, place, 1.35, figure.Pose { tuck: 1.0, is_dazed: true })
  write(pen, "z z z", at(place.x + 22.0, place.y - 34.0), cream, size: 16.0, style: "italic")
}

pub fn paint_bow(
  pen: Pen,
  frame: Frame,
  cast: [Look],
  banner: Str,
  is_cheered: Bool,
  seconds: F64,
) {
  camera = camera_for(Frame { ..frame, height: frame.height - 14.0 }, 0, 0)
  tent.paint(pen, frame, camera)
  lineup.paint_troupe(pen, frame, camera, cast, seconds * 2.0)
  (place, size) = (at(frame.width / 2.0, frame.height * 0.36), frame.width / 15.0)
  write(pen, banner, at(place.x, place.y + 3.0), "#5c1216", size: size, style: "bold")
  write(pen, banner, place, gold, size: size, style: "bold")
  paint_house(pen, frame, if is_cheered { seconds } else { -1.0 })
}

fn paint_spotlight(pen: Pen, frame: Frame, target: Point) {
  light = pen.create_radial_gradient(target.x, target.y, 40, target.x, target.y, 300)
  light.add_color_stop(0, "rgb(255 236 190 / 0.24)")
  light.add_color_stop(0.25, "rgb(40 25 40 / 0.1)")
  light.add_color_stop(1, "rgb(8 4 20 / 0.5)")
  pen.fill_style = light
  pen.fill_rect(0, 0, frame.width, frame.height)
}

// `cheering` is how long the audience has been cheering, and is negative if it isn't.
fn paint_house(pen: Pen, frame: Frame, cheering: F64) {
  if cheering >= 0.0 { paint_confetti(pen, frame, cheering) }
  for i in 0..=(frame.width / 46.0).to_int_clamped(0, 100) {
    bounce = if cheering >= 0.0 { 8.0 * (cheering * 7.0 + F64(i * i)).sin().abs() } else { 0.0 }
    head =
      at(F64(i) * 46.0 + 14.0 * speckle(i), frame.height - 20.0 - 9.0 * speckle(i + 40) - bounce)
    paint_spectator(pen, head, i)
  }
}

fn paint_spectator(pen: Pen, head: Point, seat: Int) {
  shade = "#120a16"
  disc(pen, head, 13.0, shade)
  oval(pen, at(head.x, head.y + 32.0), 27.0, 22.0, shade)
  if seat % 3 == 0 { box(pen, at(head.x - 9.0, head.y - 28.0), 18.0, 20.0, shade) }
  if seat % 3 != 1 { oval(pen, at(head.x, head.y - 8.0), 18.0, 3.0, shade) }
}

fn paint_confetti(pen: Pen, frame: Frame, seconds: F64) {
  colors = [gold, scarlet, cream, "#3fb8b0"]
  for i in 0..90 {
    fallen = seconds * (130.0 + 120.0 * speckle(i + 200)) - 160.0 * speckle(i + 300)
    if fallen < 0.0 { continue }
    flutter = (seconds * 6.0 + F64(i)).sin()
    place = at(speckle(i + 100) * frame.width + 9.0 * flutter, fallen.floor_mod(frame.height))
    box(pen, place, 6.0, 1.0 + 4.0 * flutter.abs(), colors[i % 4])
  }
}
