// What an act asks of a jump.
import ./body { Practice, grow }
import ./genes { Genome }
import ./jump { Effort, Jump, leap }

pub type Finish = anyhow | on_its_feet | stuck | on_its_back

// Lengths are in millimeters. Each plain number is the least that will do, and the ceiling, the
// farthest and the most somersaults are the greatest.
pub data Stunt {
  finish: Finish,
  somersaults: u8 = 0,
  most_somersaults: u8? = none,
  height: Size = 0,
  ceiling: Size? = none,
  distance: Size = 0,
  farthest: Size? = none,
  poise: Int? = none,
}

// The ways in which a jump can fall short.
pub table Fault  | words: Str {
  too_few_turns  | "didn't complete the turns"
  too_many_turns | "made too many turns"
  too_low        | "didn't get high enough"
  too_high       | "went too high"
  too_short      | "fell short"
  too_far        | "went too far"
  too_unsteady   | "wasn't steady enough"
  wrong_landing  | "spoiled the landing"
}

// The first thing that's wrong with a jump, if anything is.
pub fn Stunt.fault_in(self, jump: Jump) -> Fault? {
  // Only completed turns count, and a stuck landing is one that the flea had the poise for.
  claim if result is none { jump.degrees >= 360 * @somersaults }
  claim if result is none and @finish == :stuck { jump.tilt() <= jump.poise }

  if jump.somersaults() < @somersaults { return :too_few_turns }
  if @most_somersaults is some(most) and jump.somersaults() > most { return :too_many_turns }
  if jump.height < @height { return :too_low }
  if @ceiling is some(ceiling) and jump.height > ceiling { return :too_high }
  if jump.distance < @distance { return :too_short }
  if @farthest is some(farthest) and jump.distance > farthest { return :too_far }
  if @poise is some(poise) and jump.poise < poise { return :too_unsteady }
  if not @finish.is_met_by(jump) { return :wrong_landing }
  none
}

pub fn Stunt.is_met_by(self, jump: Jump) -> Bool {
  // A jump passes if it meets every demand, and for no other reason.
  claim result
    == (jump.degrees >= 360 * @somersaults
      and (if @most_somersaults is some(most) { jump.degrees < 360 * (most + 1) })
      and @height <= jump.height <= (@ceiling else jump.height)
      and @distance <= jump.distance <= (@farthest else jump.distance)
      and jump.poise >= (@poise else jump.poise)
      and @finish.is_met_by(jump))

  @fault_in(jump) is none
}

fn Finish.is_met_by(self, jump: Jump) -> Bool {
  match self {
    :anyhow => true
    :on_its_feet => jump.landing() is :stuck | :stumbled
    :stuck => jump.landing() == :stuck
    :on_its_back => jump.landing() == :on_back
  }
}

// This is why the ringmaster can trust an old record. A flea that has done a stunt does it again
// whenever it has the same energy, however much it has practiced since.
pub proof fn a_stunt_is_never_lost(
  stunt: Stunt,
  genome: Genome,
  energy: Effort,
  then: Practice,
  now: Practice,
) {
  require then <= now
  claim if stunt.is_met_by(leap(grow(genome, then), energy)) {
    stunt.is_met_by(leap(grow(genome, now), energy))
  }
}
