// What a pair of fleas can be expected to have.
import ./body { grow }
import ./genes { Genome, cross }
import ./jump { Jump, full_energy, leap }

const imagined_children = 100

// The first jumps of many children that they might have. These use luck of their own, and so give
// nothing away about the real clutch.
pub fn imagine(first: Genome, second: Genome) -> List<Jump> {
  List.filled_by(imagined_children, i => leap(grow(cross(first, second, -1 - i), 0), full_energy))
}

// The least and the greatest value, once a tenth have been left out at each end.
pub fn usual_range(jumps: [Jump], measure: fn(Jump) -> Int) -> (Int, Int) {
  require not jumps.is_empty()

  values = jumps.map(measure).sorted()
  outliers = values.size / 10
  (values[outliers], values[values.size - 1 - outliers])
}

// A pair like this has nothing new to give, and its line needs crossing with another.
pub fn has_bred_true(jumps: [Jump]) -> Bool { Set.of(jumps).size <= 3 }

test "the usual range leaves out the extremes" {
  jumps =
    List.filled_by(20, i => Jump { energy: 5, height: 19 - i, distance: 0, degrees: 0, poise: 0 })
  expect usual_range(jumps, jump => jump.height) == (2, 17)
}

test "two pure lines have bred true, and two mixed ones haven't" {
  (pure, mixed) = (Genome { counts: [2; 12] }, Genome { counts: [1; 12] })
  expect has_bred_true(imagine(pure, Genome {})) and not has_bred_true(imagine(mixed, mixed))
}
