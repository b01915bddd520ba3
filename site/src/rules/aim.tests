import ../helpers { circus_of, springy, village_double }
import ./acts { Act }

const pips = Jump { energy: 5, height: 164, distance: 277, degrees: 629, poise: 20 }

fn missed(stunt: Stunt, jump: Jump) -> List<(Fault, Int)> {
  misses(stunt, jump).map(miss => (miss.fault, miss.by))
}

test "each miss is measured from the nearest value that would do" {
  // It comes down 91° from upright, and would stay on its feet at 50°.
  expect missed(Act.teacup.stunt(), pips) == [(:too_short, 63), (:wrong_landing, 41)]
  expect missed(Act.pratfall.stunt(), pips) == [(:wrong_landing, 44)]
  expect missed(Act.pinhead.stunt(), pips) == [(:too_unsteady, 80), (:wrong_landing, 71)]
  expect missed(Act.bell.stunt(), pips) == []
  expect missed(village_double.stunt(), pips)
    == [(:too_few_turns, 91), (:too_high, 14), (:too_far, 17), (:wrong_landing, 71)]
  expect missed(village_double.stunt(), Jump { ..pips, height: 119, distance: 260, degrees: 1080 })
    == [(:too_many_turns, 1), (:too_low, 1)]
}

test "the nearest is found among all of a flea's records, and a tie goes to the oldest" {
  var circus = circus_of([springy])
  expect nearest(Act.pratfall.stunt(), circus.troupe()) is none
  _ = circus.rehearse([0, 1, 2])
  expect nearest(Act.teacup.stunt(), circus.troupe()) == Nearest { flea: 0, jump: pips }

  // A plain flea turns 248° when it's fed, and first lands on its back on three drops.
  expect nearest(Act.pratfall.stunt(), circus.troupe())?.flea == 1
  _ = circus.rehearse([2, 2, 2])
  expect nearest(Act.pratfall.stunt(), circus.troupe()).map(it => (it.flea, Int(it.jump.energy)))
    == (2, 3)
}
