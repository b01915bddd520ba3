// How near the circus has come to the triple that its owner wants.
part of circus

pub const top_score = 3

// The most somersaults that any flea has turned in rehearsal and stuck, up to the top score.
pub fn Circus.score(self) -> Int {
  // The score is out of three, and has each point just when some stuck jump has earned it.
  claim 0 <= result <= 3
  claim every point in 1..=3 {
    (result >= point) == any flea in @fleas {
      any jump in flea.records { jump.degrees >= 360 * point and jump.tilt() <= jump.poise }
    }
  }

  stuck = @fleas.flat_map(flea => flea.records).filter(jump => jump.landing() == :stuck)
  min(stuck.map(jump => jump.somersaults()).max() else 0, top_score)
}
