import ../helpers { village_double }
import ../rules/acts { Act }
import ../rules/jump { Jump }

test "each stunt is shown by the measures that it asks for" {
  expect measures_for(village_double.stunt()) == (:distance, :height)
  expect [Act.pratfall, :double, :teacup, :pinhead, :wheels].map(act => measures_for(act.stunt()))
    == [
      (:turns, :poise), (:turns, :poise), (:distance, :poise), (:height, :poise), (:turns, :height),
    ]
}

// Within a hair, so that a jump on the edge counts.
fn is_between(value: F64, one: F64, other: F64) -> Bool {
  min(one, other) - 0.001 <= value <= max(one, other) + 0.001
}

fn is_in_convex(point: Point, shape: [Point]) -> Bool {
  sides = List.filled_by(shape.size, i => {
    (a, b) = (shape[i], shape[(i + 1) % shape.size])
    (b.x - a.x) * (point.y - a.y) - (b.y - a.y) * (point.x - a.x)
  })

  sides.all(side => side >= -0.001) or sides.all(side => side <= 0.001)
}

fn is_shaded(across: Measure, up: Measure, stunt: Stunt, jump: Jump) -> Bool {
  plot = chart.chart_for(across, up, [jump], target: stunt)
  (point, (from, to)) = (plot.place_of(jump), corners(plot, stunt))
  is_between(point.x, from.x, to.x)
    and is_between(point.y, from.y, to.y)
    and landings(plot, stunt.finish).any(shape => is_in_convex(point, shape))
}

// None of these is on the very edge of a landing.
fn jumps(height: Int, distance: Int) -> List<Jump> {
  List.filled_by(400, i => Jump {
    energy: 5,
    height,
    distance,
    degrees: i % 40 * 32 + 1,
    poise: i / 40 * 18 - 38,
  })
}

test "turns against poise shades just the jumps that pass, if they're high and long enough" {
  stunt = each(Act.pratfall, :parade, :twins, :bell, :double, :pinhead, :triple).stunt()
  for jump in jumps(200, 300) {
    if jump.tilt() == upside_down { continue }
    expect is_shaded(:turns, :poise, stunt, jump) == stunt.is_met_by(jump)
    expect is_shaded(:poise, :turns, stunt, jump) == stunt.is_met_by(jump)
  }
}

test "on any axes, a jump that passes is in the shade" (across: Measure, up: Measure) {
  for stunt in Act.all.map(act => act.stunt()) + [village_double.stunt()] {
    for jump in jumps(100, 700) + jumps(150, 200) + jumps(240, 300) {
      if stunt.is_met_by(jump) { expect is_shaded(across, up, stunt, jump) }
    }
  }
}
