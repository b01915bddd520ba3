import ./acts { Act }

// Every way that the parents could hand down their genes, each as likely as the next.
fn all_children(first: Genome, second: Genome) -> List<Genome> {
  var children: List<Genome> = [Genome {}]
  for parent in [first, second] {
    for gene in Gene.all {
      gifts: List<Int> = if parent.copies(gene) == 1 { [0, 1] } else { [parent.copies(gene) / 2] }
      children = children.flat_map(
        child => gifts.map(gift => child.with_copies(gene, child.copies(gene) + gift))
      )
    }
  }

  children
}

test "the odds are those of a count of every possible child" (a: u32, b: u32, act: Act) {
  (first, second) = (genes.ordinary(a), genes.ordinary(b).with_copies(:pillbug, 1))
  children = all_children(first, second)
  able = children.count(child => {
    List.filled_by(5, i => leap(grow(child, 0), i + 1)).any(jump => act.stunt().is_met_by(jump))
  })

  expect able_in_100(first, second, act.stunt())
    == (200 * able + children.size) / (2 * children.size)
}

test "the odds count a child that can do it only when it's tired, and not one that needs practice" {
  expect able_in_100(Genome {}, Genome {}, Act.pratfall.stunt()) == 100
  expect able_in_100(Genome {}, Genome {}, Act.teacup.stunt()) == 0

  // A plain flea has 97° of poise at most, which it has on one drop.
  expect able_in_100(Genome {}, Genome {}, Stunt { finish: :anyhow, poise: 100 }) == 0
}
