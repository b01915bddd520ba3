const just_enough = Jump { energy: 5, height: 150, distance: 300, degrees: 720, poise: 50 }

const demanding = Stunt {
  finish: :stuck,
  somersaults: 2,
  most_somersaults: 2,
  height: 150,
  ceiling: 150,
  distance: 300,
  farthest: 300,
  poise: 50,
}

test "a jump that's one short of any demand is faulted for it" {
  expect demanding.fault_in(just_enough) is none
  expect demanding.fault_in(Jump { ..just_enough, degrees: 719 }) == :too_few_turns
  expect demanding.fault_in(Jump { ..just_enough, degrees: 1080 }) == :too_many_turns
  expect demanding.fault_in(Jump { ..just_enough, height: 149 }) == :too_low
  expect demanding.fault_in(Jump { ..just_enough, height: 151 }) == :too_high
  expect demanding.fault_in(Jump { ..just_enough, distance: 299 }) == :too_short
  expect demanding.fault_in(Jump { ..just_enough, distance: 301 }) == :too_far
  expect demanding.fault_in(Jump { ..just_enough, poise: 49 }) == :too_unsteady
  expect demanding.fault_in(Jump { ..just_enough, degrees: 771 }) == :wrong_landing
}

// Whether a stuck, a stumbled, a sprawled and an upside-down landing will do.
fn accepted(finish: Finish) -> List<Bool> {
  [0, 60, 100, 180].map(degrees => Stunt { finish }.is_met_by(Jump { ..just_enough, degrees }))
}

test "each finish takes its own landings" {
  expect accepted(:anyhow) == [true, true, true, true]
  expect accepted(:on_its_feet) == [true, true, false, false]
  expect accepted(:stuck) == [true, false, false, false]
  expect accepted(:on_its_back) == [false, false, false, true]
}
