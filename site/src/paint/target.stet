// Where a stunt lies in the cloud. Nothing here draws.
import ./chart { Axis, Chart, Measure }
import ./pen { Point }
import ../rules/jump { most_poise, stumble_margin, upside_down }
import ../rules/stunt { Finish, Stunt }

// The measures along the bottom and up the side that say most about a stunt.
pub fn measures_for(stunt: Stunt) -> (Measure, Measure) {
  best_pair(
    stunt.somersaults > 0,
    stunt.height > 0 or stunt.ceiling is not none,
    stunt.distance > 0,
  )
}

table best_pair(asks_turns: Bool, asks_height: Bool, asks_length: Bool) -> (Measure, Measure) {
  _    | true | true => (:distance, :height)
  true | true | _    => (:turns, :height)
  _    | true | _    => (:height, :poise)
  _    | _    | true => (:distance, :poise)
  _    | _    | _    => (:turns, :poise)
}

// Two opposite corners of what the stunt's numbers allow.
pub fn corners(plot: Chart, stunt: Stunt) -> (Point, Point) {
  (across, up) = (plot.across.measure.limits(stunt), plot.up.measure.limits(stunt))
  (
    plot.place(across.0 else plot.across.low, up.0 else plot.up.low),
    plot.place(across.1 else plot.across.high, up.1 else plot.up.high),
  )
}

// The shapes in which a jump could land as the stunt asks. The target is where they're within its
// corners.
pub fn landings(plot: Chart, finish: Finish) -> List<List<Point>> {
  List.filled_by(11, whole => {
    outline = landing(finish).map(((tilt, poise)) => (F64(whole) + F64(tilt) / 360.0, F64(poise)))
    match (plot.across.measure, plot.up.measure) {
      (:turns, :poise) => outline.map(((turns, poise)) => plot.place(turns, poise))
      (:poise, :turns) => outline.map(((turns, poise)) => plot.place(poise, turns))
      else => {
        (x, y) = (shadow(plot.across, outline), shadow(plot.up, outline))
        [plot.place(x.0, y.0), plot.place(x.1, y.0), plot.place(x.1, y.1), plot.place(x.0, y.1)]
      }
    }
  })
}

// No flea has as little poise as this.
const least_poise = -1000

// The outline of a landing, in degrees past a whole turn and degrees of poise.
fn landing(finish: Finish) -> List<(Int, Int)> {
  match finish {
    :anyhow => strip(0, 360)
    :on_its_back => strip(upside_down, 360 - upside_down)
    :stuck => [(0, 0), (most_poise, most_poise), (-most_poise, most_poise)]
    :on_its_feet => {
      brink = upside_down - stumble_margin
      [(-upside_down, brink), (0, -stumble_margin), (upside_down, brink)]
        + [(upside_down, most_poise), (-upside_down, most_poise)]
    }
  }
}

fn strip(from: Int, to: Int) -> List<(Int, Int)> {
  [(from, least_poise), (to, least_poise), (to, most_poise), (from, most_poise)]
}

// The stretch of an axis that an outline in turns and poise takes up.
fn shadow(axis: Axis, outline: [(F64, F64)]) -> (F64, F64) {
  if axis.measure is :height | :distance { return (axis.low, axis.high) }
  var low = F64.max_value(), high = F64.min_value()
  for (turns, poise) in outline {
    value = if axis.measure == :turns { turns } else { poise }
    (low, high) = (min(low, value), max(high, value))
  }

  (low, high)
}
