// One flea: what it was born with, what it has learned, and how it is today.
import json { Json }
import ./body { Body, Practice, grow, most_practice }
import ./genes { Genome }
import ./jump { Energy, Jump, full_energy, leap }
import ./stunt { Stunt, a_stunt_is_never_lost }

// Fleas are numbered in the order that they join the circus.
pub type FleaId = Size

pub type Origin = founder | stray | child(FleaId, FleaId)

pub type Flea {
  pub readonly id: FleaId,
  pub readonly genome: Genome,
  pub readonly origin: Origin,
  pub readonly generation: Int,
  pub readonly joined_on: Int,
  pub readonly practice: Practice = 0,
  pub readonly energy: Energy = full_energy,

  // The latest rehearsal at each level of energy, from the freshest to the most tired.
  pub readonly records: List<Jump> = [],
  pub is_kept: Bool = false,
  pub is_retired: Bool = false,
}
  // Each record is a jump that this flea's body made, with no more practice than it has now. A
  // saved flea is tested for this as it's read.
  claim every record in @records { is_own_jump(record, @genome, @practice) }

  // Nothing that happens to a flea changes what it passes on.
  claim every method { @genome == old @genome }

spec fn is_own_jump(record: Jump, genome: Genome, practice: Practice) -> Bool {
  any then in 0..=practice { record == leap(grow(genome, then), record.energy) }
}

pub Flea is Json

// A flea starts out fed and untrained.
pub fn Flea.new(id: FleaId, genome: Genome, origin: Origin, generation: Int, day: Int) -> Flea {
  claim result.genome == genome and result.practice == 0 and result.records.is_empty()

  Flea { id, genome, origin, generation, joined_on: day }
}

pub fn Flea.body(self) -> Body { grow(@genome, @practice) }

// The jump that it would make if it were asked now.
pub fn Flea.next_jump(self) -> Jump? {
  claim if @energy == 0 { result is none } else { result == leap(@body(), @energy) }

  if @energy == 0 { return none }
  leap(@body(), @energy)
}

// It has a record of this stunt, made on just the energy that it has now.
pub spec fn Flea.is_primed_for(self, stunt: Stunt) -> Bool {
  any record in @records { record.energy == @energy and stunt.is_met_by(record) }
}

pub proof fn a_primed_flea_never_fails(flea: Flea, stunt: Stunt) {
  claim if flea.is_primed_for(stunt) { flea.next_jump() is some(jump) and stunt.is_met_by(jump) }

  if flea.energy == 0 { return }

  // The record was made with some earlier amount of practice, and more practice loses no stunt.
  prove every then in 0..=flea.practice {
    if stunt.is_met_by(leap(grow(flea.genome, then), flea.energy)) {
      stunt.is_met_by(leap(flea.body(), flea.energy))
    }
  } by {
    a_stunt_is_never_lost(stunt, flea.genome, flea.energy, then, flea.practice)
  }
}

// The record that the flea is measured by. Its first rehearsal is at full energy, so these are fair
// to compare.
pub fn Flea.measurement(self) -> Jump? { @records.first() }

// A jump before an audience, which isn't written down and teaches nothing.
pub fn Flea.perform(edit self) -> Jump? {
  claim result == old @next_jump()
  claim identical(self, Flea { ..old self, energy: max(old @energy - 1, 0) })

  jump = try @next_jump()
  @energy -= 1
  jump
}

pub fn Flea.rehearse(edit self) -> Jump? {
  claim result == old @next_jump()
  claim if result is some(jump) { @records.has(jump) } else { identical(self, old self) }
  claim if result is not none {
    identical(self, Flea {
      ..old self,
      energy: old @energy - 1,
      practice: min(old @practice + 1, most_practice),
      records: @records,
    })
  }

  claim every record in @records { result == record or (old @records).has(record) }
  claim every record in old @records { record.energy == old @energy or @records.has(record) }

  jump = try @perform()
  @records.retain(record => record.energy != jump.energy)
  @records.push(jump)
  @records.sort_by(record => -record.energy)
  @practice = min(@practice + 1, most_practice)
  jump
}

// A meal raises a flea's energy, and a turn on the treadmill lowers it.
pub fn Flea.set_energy(edit self, energy: Energy) {
  claim identical(self, Flea { ..old self, energy })

  @energy = energy
}
