// One flea: what it was born with, what it has learned, and how it is today.
import json { Json }
import ./body { Body, Practice, grow, most_practice }
import ./genes { Genome }
import ./jump { Energy, Jump, full_energy, leap }

// Fleas are numbered in the order that they join the circus.
pub type FleaId = Size

pub type Origin = founder | stray | child(FleaId, FleaId)

pub type Flea {
  pub readonly id: FleaId,
  pub readonly genome: Genome,
  pub readonly origin: Origin,
  pub readonly generation: Int,
  pub readonly joined_on: Int,
  pub readonly practice: Practice = 0,
  pub readonly energy: Energy = full_energy,

  // The latest rehearsal at each level of energy, from the freshest to the most tired.
  pub readonly records: List<Jump> = [],
  pub is_kept: Bool = false,
  pub is_retired: Bool = false,
}
  // Nothing that happens to a flea changes what it passes on.
  claim every method { @genome == old @genome }

pub Flea is Json

// A flea starts out fed and untrained.
pub fn Flea.new(id: FleaId, genome: Genome, origin: Origin, generation: Int, day: Int) -> Flea {
  claim result.genome == genome and result.practice == 0 and result.records.is_empty()

  Flea { id, genome, origin, generation, joined_on: day }
}

pub fn Flea.body(self) -> Body { grow(@genome, @practice) }

// The jump that it would make if it were asked now.
pub fn Flea.next_jump(self) -> Jump? {
  claim if @energy == 0 { result is none } else { result == leap(@body(), @energy) }

  if @energy == 0 { return none }
  leap(@body(), @energy)
}

// The record that the flea is measured by. Its first rehearsal is at full energy, so these are fair
// to compare.
pub fn Flea.measurement(self) -> Jump? { @records.first() }

// A jump before an audience, which isn't written down and teaches nothing.
pub fn Flea.perform(edit self) -> Jump? {
  claim result == old @next_jump()
  claim identical(self, Flea { ..old self, energy: max(old @energy - 1, 0) })

  jump = try @next_jump()
  @energy -= 1
  jump
}

pub fn Flea.rehearse(edit self) -> Jump? {
  claim result == old @next_jump()
  claim if result is some(jump) { @records.has(jump) } else { identical(self, old self) }
  claim every record in @records { result == record or (old @records).has(record) }

  jump = try @perform()
  @records.retain(record => record.energy != jump.energy)
  @records.push(jump)
  @records.sort_by(record => -record.energy)
  @practice = min(@practice + 1, most_practice)
  jump
}

// A meal raises a flea's energy, and a turn on the treadmill lowers it.
pub fn Flea.set_energy(edit self, energy: Energy) { @energy = energy }
