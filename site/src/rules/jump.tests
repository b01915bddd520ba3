import ./body { Body }

const typical = Body { spring: 100, legs: 100, curl: 100, balance: 100, weight: 100 }

fn turning(degrees: Reading, poise: Poise = 40) -> Jump {
  Jump { energy: 5, height: 120, distance: 240, degrees, poise }
}

test "a typical body's jumps, worked out by hand" {
  // At full energy it's aloft for 312 ms, and turns 1,315 degrees a second.
  expect leap(typical, 5) == Jump { energy: 5, height: 120, distance: 240, degrees: 410, poise: 67 }

  // On its last drop it's aloft for 272 ms, and turns 1,157 degrees a second.
  expect leap(typical, 1) == Jump { energy: 1, height: 91, distance: 182, degrees: 314, poise: 75 }
}

test "more spring adds height and spin, and spoils the landing" {
  (before, after) = (leap(typical, 5), leap(Body { ..typical, spring: 130 }, 5))
  expect after.height > before.height and after.degrees > before.degrees
  expect after.poise < before.poise
}

test "longer legs go higher and further, but turn less" {
  (before, after) = (leap(typical, 5), leap(Body { ..typical, legs: 130 }, 5))
  expect after.height > before.height and after.distance > before.distance
  expect after.degrees < before.degrees
}

test "a tired flea never goes higher or turns more" (body: Body) {
  for energy in 1..full_energy {
    (tired, fresh) = (leap(body, energy), leap(body, energy + 1))
    expect tired.height <= fresh.height and tired.degrees <= fresh.degrees
  }
}

test "a turn that's one degree short doesn't count, however well it's landed" {
  expect turning(1079).somersaults() == 2 and turning(1079).landing() == :stuck
  expect turning(1080).somersaults() == 3
  expect turning(359).somersaults() == 0
}

test "a landing gets worse the further the flea is from upright, on either side" {
  side = each(-1, 1)
  expect turning(720 + side * 40).landing() == :stuck
  expect turning(720 + side * 41).landing() == :stumbled
  expect turning(720 + side * 70).landing() == :stumbled
  expect turning(720 + side * 71).landing() == :sprawled
  expect turning(720 + side * 134).landing() == :sprawled
  expect turning(720 + side * 135, poise: most_poise).landing() == :on_back
}

test "a flea with less than no poise can't stick even an upright landing" {
  expect turning(720, poise: -1).landing() == :stumbled
}
