import ./body { grow, most_practice }
import ./genes { Genome }
import ./jump { Jump, leap }

// The acts that some flea can do with full practice, trying all 6,561 mixes of the common genes on
// top of the given rare ones, at every energy.
fn within_reach(rarities: Genome) -> List<Act> {
  var missing = Act.all.map(act => act)
  for number in 0..6561 {
    var genome = copy rarities
    for i in 0..8 { genome.counts[i] = number / 3.pow(i) % 3 }
    body = grow(genome, most_practice)
    for energy in 1..=5 {
      jump = leap(body, energy)
      missing.retain(act => not act.stunt().is_met_by(jump))
    }
  }

  Act.all.filter(act => not missing.has(act))
}

test "ordinary fleas can do the first six acts, and no ordinary flea can do any other" {
  expect within_reach(Genome {}) == [:pratfall, :parade, :twins, :bell, :teacup, :double]
}

test "a rare gene is enough for the act that it opens" {
  for act in Act.all {
    if act.opening() is :by_rare_gene(gene) {
      expect within_reach(Genome {}.with_copies(gene, 2)).has(act)
    }
  }
}

test "Amber and Pillbug each lead to the triple" {
  gene = each(Gene.amber, Gene.pillbug)
  expect within_reach(Genome {}.with_copies(gene, 2)).has(:triple)
}

test "a triple that's stumbled, or one degree short, does for neither act that asks for one" {
  stunt = each(Act.triple, Act.dynasty).stunt()
  stuck = Jump { energy: 5, height: 200, distance: 300, degrees: 1120, poise: 40 }
  stumbled = Jump { ..stuck, degrees: 1121 }
  expect stunt.is_met_by(stuck) and stunt.is_met_by(Jump { ..stuck, degrees: 1080 })
  expect stumbled.landing() == :stumbled and stunt.fault_in(stumbled) == :wrong_landing
  expect stunt.fault_in(Jump { ..stuck, degrees: 1079 }) == :too_few_turns
}
