// Tries every swap of two priorities, and picks the best one for each chain that's too slow.
import ./advice { Advice }
import ./comparison { Comparison, Version }
import ./latency
import ./priority_swap { Swap }
import ./trials { is_as_good }

// Candidates are compared field by field, and the least is best.
data Candidate {
  chains_harmed: Size,  // Other chains that get slower, and are too slow afterward.
  is_over_budget: Bool,
  reaction: Int,
  age: Int,
  distance: i128,  // Between the two priorities, so that the smaller change wins a tie.
  swap: Swap,
}

Candidate is Ordered

// Returns an item for each chain of the new set. It's none if the chain isn't too slow,
// or if no swap can be approved for it.
pub fn best_swaps(comparison: Comparison) -> List<Advice?> {
  // Each swap was approved for the chain that it's listed under, against the new set.
  claim every chain, found in result {
    if found is some(best) {
      identical(advice.approve(comparison.after, chain, best.swap), found)
    }
  }

  // It's the one that came out best of all the pairs.
  claim every chain, found in result { found?.swap == best_candidates(comparison)[chain]?.swap }

  best = best_candidates(comparison)
  List.filled_by(best.size, chain => {
    candidate = try best[chain]
    advice.approve(comparison.after, chain, candidate.swap) else panic("a rerun repeats exactly")
  })
}

fn best_candidates(comparison: Comparison) -> List<Candidate?> {
  spec wanted = comparison.too_slow_chains()
  spec count = comparison.after.set.tasks.size
  claim result.size == comparison.after.set.chains.size

  // If any chain is too slow, no pair of tasks is left out.
  claim wanted.is_empty() or every first in 0..count {
    every second in first + 1..count {
      is_as_good(result, try_swap(comparison, wanted, Swap { first, second }))
    }
  }

  too_slow = comparison.too_slow_chains()
  set = comparison.after.set
  if too_slow.is_empty() { return List.filled(set.chains.size, none) }

  trials.best_of_all(set.tasks.size, set.chains.size, swap => try_swap(comparison, too_slow, swap))
}

// Returns a candidate for each of these chains that the swap helps. One rerun serves all of them.
fn try_swap(comparison: Comparison, too_slow: [Size], swap: Swap) -> List<Candidate?> {
  claim result.size == comparison.after.set.chains.size

  base = comparison.after
  var found: List<Candidate?> = List.filled(base.set.chains.size, none)
  rerun = trials.harmless_rerun(base, swap) else return found
  chains_harmed = count_harmed(comparison, rerun)
  for chain in too_slow {
    after = rerun.latency(chain)
    if latency.is_shortened(base.latency(chain), after) and after is :flowing(age, reaction) {
      found[chain] = Candidate {
        chains_harmed,
        is_over_budget: comparison.budget(chain).excess(age, reaction) > 0,
        reaction,
        age,
        distance: swap.distance(base.set),
        swap,
      }
    }
  }

  found
}

fn count_harmed(comparison: Comparison, rerun: Version) -> Size {
  var count: Size = 0
  for chain in 0..rerun.set.chains.size {
    after = rerun.latency(chain)
    if not latency.is_worsened(comparison.after.latency(chain), after) { continue }
    verdict = latency.judge(comparison.old_latency(chain), after, comparison.budget(chain))
    if verdict.is_too_slow { count += 1 }
  }

  count
}
