// What changes between the end of a show and the next morning.
part of circus

// Every flea gets back this many drops overnight.
pub const nights_rest = 2

fn Circus.sleep(edit self) {
  proved require every commission in @commissions { @shows_left(commission) > 1 }
  claim @day == old @day + 1 and @purse == old @purse
  claim @are_fair(@letters) and (@day >= 3 or @letters.is_empty())
  claim every letter in @letters { letter.rank == letters.rank_at(@renown) }
  claim @appointed_on
    == if old @appointed_on is none and @renown >= 8 { some(@day) } else { old @appointed_on }
  claim every id, before in old @fleas { @fleas[id].energy == min(before.energy + 2, 5) }

  for edit flea in @fleas { flea.set_energy(min(flea.energy + nights_rest, full_energy)) }
  @letters = @tomorrows_letters()
  @day += 1
  if @renown >= royal_renown and @appointed_on is none { @appointed_on = @day }
  @clutches_today = 0
  @parents = []
}
