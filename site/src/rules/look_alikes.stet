// Clearing out the copies that a line leaves once it breeds true.
part of circus

// No stunt needs more fleas than this.
pub const enough_of_a_kind = 3

// Look-alikes rank by practice, most first, and then oldest first.
fn outranks(one: Flea, other: Flea) -> Bool {
  one.genome == other.genome and (-one.practice, one.id) < (-other.practice, other.id)
}

// The spare fleas that are free to go, oldest first. One that's kept or picked never retires.
pub fn Circus.spare_leavers(self) -> List<FleaId> {
  (troupe, cast) = (@troupe(), @cast())
  troupe
    .filter(flea => troupe.count(other => outranks(other, flea)) >= enough_of_a_kind)
    .filter(flea => not cast.any(part => part.flea == flea.id))
    .filter(flea => not flea.is_kept and not @parents.has(flea.id))
    .map(flea => flea.id)
}

// The circus may have changed since these fleas were named, so each goes only if it still would.
pub fn Circus.retire_look_alikes(edit self, named: [FleaId]) {
  tested claim @cast() == old @cast()

  @accept(Terms { price: 0, leavers: @spare_leavers().filter(id => named.has(id)) })
}
