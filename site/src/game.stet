// The page's state: the saved circus, and what the owner is looking at.
import storage
import ./rules/circus { Attempt, Circus }

// What's going on in the ring.
pub type Scene = lineup | troupe(List<Attempt>)

var first_seed = new_seed()
live saved = storage.slot("circus", Circus(@first_seed))

pub live current = @saved.value
pub live troupe = @current.troupe()

pub var scene = Scene.lineup

// This goes up whenever a scene starts, even if it's the same one again.
pub var scene_number = 0

fn new_seed() -> u32 { u32(Random.below(1_000_000_000)) }

fn start_scene(next: Scene) {
  @scene = next
  @scene_number += 1
}

pub fn rehearse_everyone() {
  ids = @troupe.map(flea => flea.id)
  attempts = @saved.change(it => it.rehearse(ids))
  start_scene(:troupe(attempts))
}

pub fn feast() { @saved.change(it => it.feast()) }
