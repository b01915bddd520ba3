import ../rules/body { Body }
import ../rules/jump { Effort, leap }

test "every study ends with its picture complete, and the flea down and settled" (
  body: Body,
  energy: Effort,
) {
  jump = leap(body, energy)
  expect share_done(jump, ending(jump) - windup) == 1.0
  expect since_takeoff(jump, ending(jump)) > seconds_aloft(jump) + 1.0
}
