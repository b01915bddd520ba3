// What a pair of fleas can be expected to have.
import ./body { grow }
import ./genes { Gene, Genome, cross }
import ./jump { Jump, full_energy, leap }
import ./stunt { Stunt }

const imagined_children = 100

// The first jumps of many children that they might have. These use luck of their own, and so give
// nothing away about the real clutch.
pub fn imagine(first: Genome, second: Genome) -> List<Jump> {
  List.filled_by(imagined_children, i => leap(grow(cross(first, second, -1 - i), 0), full_energy))
}

// How many of their children in 100 could do a stunt, untrained and mutations aside. A narrow band
// suits so few that a sample would mislead, so this goes through every child that they could have.
pub fn able_in_100(first: Genome, second: Genome, stunt: Stunt) -> Int {
  var child = Genome {}
  (100.0 * share_able(first, second, stunt, edit child, 0)).round().to_int_clamped(0, 100)
}

// The share that could do it, of the children whose genes before `next` are those of `child`.
fn share_able(first: Genome, second: Genome, stunt: Stunt, edit child: Genome, next: Size) -> F64 {
  if next == Gene.all.size {
    body = grow(child, 0)
    for energy in 1..=full_energy {
      if stunt.is_met_by(leap(body, energy)) { return 1.0 }
    }

    return 0.0
  }

  // These are the chances that each parent hands the gene down.
  (a, b) = (F64(first.counts[next]) / 2.0, F64(second.counts[next]) / 2.0)
  var share = 0.0
  for copies, chance in [(1.0 - a) * (1.0 - b), a * (1.0 - b) + (1.0 - a) * b, a * b] {
    if chance == 0.0 { continue }
    child.counts[next] = copies
    share += chance * share_able(first, second, stunt, edit child, next + 1)
  }

  share
}

// The least and the greatest value, once a tenth have been left out at each end.
pub fn usual_range(jumps: [Jump], measure: fn(Jump) -> Int) -> (Int, Int) {
  require not jumps.is_empty()

  values = jumps.map(measure).sorted()
  outliers = values.size / 10
  (values[outliers], values[values.size - 1 - outliers])
}

// A pair like this has nothing new to give, and its line needs crossing with another.
pub fn has_bred_true(first: Genome, second: Genome) -> Bool {
  // Short of a mutation, every child that they could have is a copy of them both.
  claim if result {
    every luck: Int {
      cross(first, second, luck) == first and cross(first, second, luck) == second
    }
  }

  first == second and not first.counts.has(1)
}

test "the usual range leaves out the extremes" {
  jumps =
    List.filled_by(20, i => Jump { energy: 5, height: 19 - i, distance: 0, degrees: 0, poise: 0 })
  expect usual_range(jumps, jump => jump.height) == (2, 17)
}

test "a pair has bred true just when none of its children differs from either parent" (
  has_twice: [Bool; 12],
) {
  var line = Genome {}
  for i, is_there in has_twice {
    line.counts[i] = if is_there { 2 } else { 0 }
  }

  // The pair are of one pure line, apart from any number of copies of any one gene.
  for gene in Gene.all {
    for mine in 0..=2 {
      for yours in 0..=2 {
        (one, other) = (line.with_copies(gene, mine), line.with_copies(gene, yours))
        children = List.filled_by(30, luck => cross(one, other, luck))
        expect has_bred_true(one, other) == children.all(child => child == one and child == other)
      }
    }
  }
}
