// How near the troupe has come to a stunt.
import ./flea { Flea, FleaId }
import ./jump { Jump, full_turn, stumble_margin, upside_down }
import ./stunt { Fault, Stunt }

// `by` is the least change that would mend the fault, in millimeters or degrees.
pub data Miss { fault: Fault, by: Int }

// Everything that's wrong with a jump.
pub fn misses(stunt: Stunt, jump: Jump) -> List<Miss> {
  claim result.is_empty() == stunt.is_met_by(jump)
  claim every miss in result { miss.by > 0 }

  (height, distance, poise) = (Int(jump.height), Int(jump.distance), Int(jump.poise))
  most_degrees = stunt.most_somersaults.map(most => (Int(most) + 1) * full_turn - 1)
  [
    Miss { fault: :too_few_turns, by: Int(stunt.somersaults) * full_turn - jump.degrees },
    Miss { fault: :too_many_turns, by: jump.degrees - (most_degrees else jump.degrees) },
    Miss { fault: :too_low, by: stunt.height - height },
    Miss { fault: :too_high, by: height - (stunt.ceiling else height) },
    Miss { fault: :too_short, by: stunt.distance - distance },
    Miss { fault: :too_far, by: distance - (stunt.farthest else distance) },
    Miss { fault: :too_unsteady, by: (stunt.poise else poise) - poise },
    Miss { fault: :wrong_landing, by: degrees_off(stunt, jump) },
  ].filter(miss => miss.by > 0)
}

fn degrees_off(stunt: Stunt, jump: Jump) -> Int {
  match stunt.finish {
    :anyhow => 0
    :on_its_feet => jump.tilt() - min(jump.poise + stumble_margin, upside_down - 1)
    :stuck => jump.tilt() - jump.poise
    :on_its_back => upside_down - jump.tilt()
  }
}

// Each millimeter and each degree counts as one.
fn gap(stunt: Stunt, jump: Jump) -> Int { misses(stunt, jump).sum(miss => miss.by) }

pub data Nearest { flea: FleaId, jump: Jump }

// A tie goes to the first flea, and to its freshest jump.
pub fn nearest(stunt: Stunt, troupe: [Flea]) -> Nearest? {
  claim (result is none) == every flea in troupe { flea.records.is_empty() }
  claim if result is some(best) {
    any flea in troupe { flea.id == best.flea and flea.records.has(best.jump) }
  }

  claim every flea in troupe {
    every record in flea.records {
      result is some(best) and gap(stunt, best.jump) <= gap(stunt, record)
    }
  }

  troupe
    .flat_map(flea => flea.records.map(jump => Nearest { flea: flea.id, jump }))
    .min_by(it => gap(stunt, it.jump))
}
