// The geometry of the cloud of measurements. Nothing here draws.
import ./pen { Frame, Point, at }
import ../rules/jump { Jump }
import ../rules/stunt { Stunt }

// `step` is the least distance between an axis's marks.
pub table Measure | title: Str | unit: Str | step: F64 {
  turns           | "Turns"    | ""        | 0.5
  poise           | "Poise"    | " (°)"    | 20.0
  height          | "Height"   | " (cm)"   | 2.0
  distance        | "Length"   | " (cm)"   | 5.0
}

pub fn Measure.read(self, jump: Jump) -> F64 {
  match self {
    :turns => F64(jump.degrees) / 360.0
    :poise => F64(jump.poise)
    :height => F64(jump.height) / 10.0
    :distance => F64(jump.distance) / 10.0
  }
}

// The least and the most that a stunt allows, where it says.
pub fn Measure.limits(self, stunt: Stunt) -> (F64?, F64?) {
  match self {
    :turns =>
      (above_zero(F64(stunt.somersaults)), stunt.most_somersaults.map(most => F64(most) + 1.0))
    :poise => (stunt.poise.map(least => F64(least)), none)
    :height => (above_zero(F64(stunt.height) / 10.0), stunt.ceiling.map(most => F64(most) / 10.0))
    :distance =>
      (above_zero(F64(stunt.distance) / 10.0), stunt.farthest.map(most => F64(most) / 10.0))
  }
}

fn above_zero(value: F64) -> F64? {
  if value > 0.0 { value } else { none }
}

// An axis always takes in these values, so that the turns reach as far as the triple.
table landmarks(measure: Measure) -> List<F64> {
  :turns    => [0.75, 3.25]
  :poise    => [10.0, 90.0]
  :height   => [10.0, 15.0]
  :distance => [20.0, 35.0]
}

pub data Axis { measure: Measure, low: F64, high: F64, step: F64 }

fn axis_for(measure: Measure, jumps: [Jump], target: Stunt?) -> Axis {
  (least, most) = target.map(stunt => measure.limits(stunt)) else (none, none)
  var low = F64.max_value(), high = F64.min_value(), step = measure.step
  for value in landmarks(measure)
      + [least, most].filter_map(it => it)
      + jumps.map(jump => measure.read(jump)) {
    (low, high) = (min(low, value), max(high, value))
  }

  while (high - low) / step > 7.0 { step *= 2.0 }

  // The ends are pushed out a little first, so that no dot sits on the edge.
  margin = step / 5.0
  low = ((low - margin) / step).floor() * step
  Axis { measure, low, high: ((high + margin) / step).ceil() * step, step }
}

pub fn Axis.marks(self) -> List<F64> {
  count = ((@high - @low) / @step).round().to_int_clamped(0, 20)
  List.filled_by(count + 1, i => @low + F64(i) * @step)
}

fn Axis.share(self, value: F64) -> F64 { (value - @low) / (@high - @low) }

pub const frame = Frame { width: 420.0, height: 330.0 }

// The corners of the plot, inside the axes' labels.
pub const top_left = at(36.0, 8.0)
pub const bottom_right = at(408.0, 308.0)

pub data Chart { across: Axis, up: Axis }

pub fn chart_for(across: Measure, up: Measure, jumps: [Jump], target: Stunt? = none) -> Chart {
  Chart { across: axis_for(across, jumps, target), up: axis_for(up, jumps, target) }
}

pub fn Chart.place(self, across: F64, up: F64) -> Point {
  at(
    pen.blend(top_left.x, bottom_right.x, @across.share(across)),
    pen.blend(bottom_right.y, top_left.y, @up.share(up)),
  )
}

pub fn Chart.place_of(self, jump: Jump) -> Point {
  @place(@across.measure.read(jump), @up.measure.read(jump))
}

// The straight line that best fits the points, from the first to the last, if there is one.
pub fn trend(points: [Point]) -> (Point, Point)? {
  if points.size < 3 { return none }
  count = F64(points.size)
  mean = at(points.sum(point => point.x) / count, points.sum(point => point.y) / count)
  spread = points.sum(point => (point.x - mean.x) * (point.x - mean.x))
  if spread < 1.0 { return none }
  slope = points.sum(point => (point.x - mean.x) * (point.y - mean.y)) / spread
  left = try points.map(point => point.x).min()
  right = try points.map(point => point.x).max()
  (at(left, mean.y + slope * (left - mean.x)), at(right, mean.y + slope * (right - mean.x)))
}
