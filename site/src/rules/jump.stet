// How a body jumps. There are no dice here, and all the numbers are whole, so the same body with
// the same energy makes the same jump on every device.
import json { Json }
import ./body { Body }

// Energy is counted in drops. A jump uses one, so it takes at least one to leave the floor.
pub const full_energy = 5

pub type Energy = Int where 0 <= it <= full_energy
pub type Effort = Int where 1 <= it <= full_energy

pub const full_turn = 360

// Nothing saves a flea that comes down this many degrees from upright, or more.
pub const upside_down = 135
pub const most_poise = 130

// A flea that misses its poise by no more than this many degrees stays on its feet.
pub const stumble_margin = 30

pub type Reading = Int where 0 <= it <= 1_000_000
pub type Poise = Int where -1_000_000 <= it <= most_poise

pub data Jump {
  energy: Effort,
  height: Reading,  // In millimeters.
  distance: Reading,  // In millimeters.
  degrees: Reading,  // How far it turned in the air.
  poise: Poise,  // How many degrees from upright it could come down, and still stick the landing.
}

pub Jump is Json

pub table Landing | words: Str {
  stuck           | "Stuck it"
  stumbled        | "Stumbled"
  sprawled        | "Sprawled"
  on_back         | "On its back"
}

// Height buys time to turn in, and both the fall and the spin are paid for in poise.
pub fn leap(body: Body, energy: Effort) -> Jump {
  claim result.energy == energy
  claim never panics

  percent = 70 + 6 * energy
  height = body.spring * (100 + body.legs) * percent * 6 / (body.weight * 1000)

  // A tight curl spins faster, and long legs spin slower.
  twist = body.curl * body.curl * (100 + body.spring) * (100 + percent)
  degrees_a_second = twist / ((100 + body.legs) * 1520)

  Jump {
    energy,
    height,
    distance: 2 * height * body.legs / body.curl,
    degrees: degrees_a_second * milliseconds_aloft(height) / 1000,
    poise: min(body.balance + 12 - height / 5 - degrees_a_second / 60, most_poise),
  }
}

// Rising to a height h and falling back takes the square root of 8h / g.
pub fn milliseconds_aloft(height: Reading) -> Int { (height * 815).isqrt() }

// Only completed turns count.
pub fn Jump.somersaults(self) -> Int {
  claim result * 360 <= @degrees < (result + 1) * 360

  @degrees / full_turn
}

// How many degrees from upright the flea comes down, whether it's short of a turn or past one.
pub fn Jump.tilt(self) -> Int {
  claim 0 <= result <= 180
  claim (@degrees - result) % 360 == 0 or (@degrees + result) % 360 == 0

  past = @degrees % full_turn
  min(past, full_turn - past)
}

pub fn Jump.landing(self) -> Landing {
  claim (result == :stuck) == (@tilt() <= @poise)

  tilt = @tilt()
  if tilt >= upside_down { return :on_back }
  if tilt <= @poise { return :stuck }
  if tilt <= @poise + stumble_margin { :stumbled } else { :sprawled }
}
