// The page's state: the saved circus, and what the owner is looking at.
import storage
import ./rules/circus { Attempt, Circus }
import ./rules/flea { Flea, FleaId }
import ./rules/jump { full_energy }

// What's going on in the ring. A study is of the chosen flea's record at some level of energy.
pub type Scene = lineup | troupe(List<Attempt>) | study(energy: Int)

var first_seed = new_seed()
live saved = storage.slot("circus", Circus(@first_seed))

pub live current = @saved.value
pub live troupe = @current.troupe()

var chosen_id: FleaId = 0
pub live chosen: Flea = @current.fleas.get(@chosen_id) else @current.fleas[0]

pub var scene = Scene.lineup

// This goes up whenever a scene starts, even if it's the same one again.
pub var scene_number = 0

fn new_seed() -> u32 { u32(Random.below(1_000_000_000)) }

fn start_scene(next: Scene) {
  @scene = next
  @scene_number += 1
}

pub fn rehearse_everyone() {
  ids = @troupe.map(flea => flea.id)
  attempts = @saved.change(it => it.rehearse(ids))
  start_scene(:troupe(attempts))
}

pub fn choose(id: FleaId) {
  @chosen_id = id
  study(full_energy)
}

pub fn study(energy: Int) { start_scene(:study(energy)) }

pub fn rehearse_chosen() {
  id = @chosen.id
  for attempt in @saved.change(it => it.rehearse([id])) { study(attempt.jump.energy) }
}

pub fn feed(id: FleaId) { _ = @saved.change(it => it.feed(id)) }

pub fn feast() { @saved.change(it => it.feast()) }
