const nearly_three = Jump { energy: 5, height: 200, distance: 300, degrees: 1050, poise: 40 }
const camera = Camera { origin: at(50.0, 500.0), scale: 2.0 }

test "an arc starts at the springboard, tops out at the jump's height, and ends at its distance" {
  arc = camera.arc(nearly_three, 1.0)
  expect [arc[0], arc[20], arc[40]] == [at(50.0, 500.0), at(350.0, 100.0), at(650.0, 500.0)]
}

test "only completed turns get a mark" {
  expect turn_marks(Jump { ..nearly_three, degrees: 900 }) == [0.4, 0.8]
  expect turn_marks(nearly_three).size == 2
  expect turn_marks(Jump { ..nearly_three, degrees: 0 }).is_empty()
}

test "the flea turns as far as its record says, and ends up as its landing says" {
  expect pose_in_air(nearly_three, 1.0).angle == 1050.0 and lean(nearly_three) == -30.0
  expect pose_at(nearly_three, 9.0).angle == 0.0
  expect pose_at(Jump { ..nearly_three, degrees: 900 }, 9.0).angle == 180.0
}

test "the camera fits any jump" (height: u16, distance: u16) {
  fitted = camera_for(Frame { width: 440.0, height: 340.0 }, height, distance)
  corner = fitted.place(F64(distance), F64(height))
  expect corner.x < 400.0 and corner.y > 50.0
}
