// Tries every swap of two priorities, and picks the best one for each chain that's too slow.
import parallel
import ./advice { Advice }
import ./comparison { Comparison, Version }
import ./latency
import ./priority_swap { Swap }

// Candidates are compared field by field, and the least is best.
data Candidate {
  chains_harmed: Size,  // Other chains that get slower, and are too slow afterward.
  is_over_budget: Bool,
  reaction: Int,
  age: Int,
  distance: i128,  // Between the two priorities, so that the smaller change wins a tie.
  first: Size,
  second: Size,
}

Candidate is Ordered

fn Candidate.swap(self) -> Swap { Swap { first: @first, second: @second } }

data NewMiss {}

// Returns an item for each chain of the new set. It's none if the chain isn't too slow,
// or if no swap can be approved for it.
pub fn best_swaps(comparison: Comparison) -> List<Advice?> {
  // Each swap was approved for the chain that it's listed under, against the new set.
  claim every chain, found in result {
    if found is some(best) {
      identical(advice.approve(comparison.after, chain, best.swap), found)
    }
  }

  // It's the one that came out best of all the pairs.
  claim every chain, found in result {
    found?.swap == best_candidates(comparison)[chain].map(best => best.swap())
  }

  best = best_candidates(comparison)
  List.filled_by(best.size, chain => {
    candidate = try best[chain]
    advice.approve(comparison.after, chain, candidate.swap()) else panic("a rerun repeats exactly")
  })
}

fn best_candidates(comparison: Comparison) -> List<Candidate?> {
  spec wanted = comparison.too_slow_chains()
  spec count = comparison.after.set.tasks.size
  claim result.size == comparison.after.set.chains.size

  // If any chain is too slow, no pair of tasks is left out.
  claim wanted.is_empty() or every first in 0..count {
    every second in first + 1..count {
      is_as_good(result, try_swap(comparison, wanted, Swap { first, second }))
    }
  }

  too_slow = comparison.too_slow_chains()
  task_count = comparison.after.set.tasks.size
  parts = parallel.filled_by(
    if too_slow.is_empty() { 0 } else { task_count },
    first => try_swaps_from(comparison, too_slow, first),
  )

  var best: List<Candidate?> = List.filled(comparison.after.set.chains.size, none)
  for at, part in parts {
    invariant every done in 0..at { is_as_good(best, parts[done]) }

    keep_better(edit best, part)
  }

  best
}

// Tries one task with each that's listed after it, and returns the best candidate for each chain.
fn try_swaps_from(comparison: Comparison, too_slow: [Size], first: Size) -> List<Candidate?> {
  claim result.size == comparison.after.set.chains.size
  claim every second in first + 1..comparison.after.set.tasks.size {
    is_as_good(result, try_swap(comparison, too_slow, Swap { first, second }))
  }

  task_count = comparison.after.set.tasks.size
  var best: List<Candidate?> = List.filled(comparison.after.set.chains.size, none)
  for second in first + 1..task_count {
    keep_better(edit best, try_swap(comparison, too_slow, Swap { first, second }))
  }

  best
}

// For each chain that `others` has a candidate for, `best` has one that's at least as good.
spec fn is_as_good(best: [Candidate?], others: [Candidate?]) -> Bool {
  best.size == others.size and every chain, other in others {
    if other is some(candidate) { best[chain] is some(kept) and kept <= candidate }
  }
}

// Returns a candidate for each of these chains that the swap helps. One rerun serves all of them.
fn try_swap(comparison: Comparison, too_slow: [Size], swap: Swap) -> List<Candidate?> {
  claim result.size == comparison.after.set.chains.size

  base = comparison.after
  var found: List<Candidate?> = List.filled(base.set.chains.size, none)
  rerun = harmless_rerun(base, swap) else return found
  chains_harmed = count_harmed(comparison, rerun)
  for chain in too_slow {
    after = rerun.latency(chain)
    if latency.is_shortened(base.latency(chain), after) and after is :flowing(age, reaction) {
      found[chain] = Candidate {
        chains_harmed,
        is_over_budget: comparison.budget(chain).excess(age, reaction) > 0,
        reaction,
        age,
        distance: swap.distance(base.set),
        first: swap.first,
        second: swap.second,
      }
    }
  }

  found
}

// It's none if the swap can't be approved for any chain, since it changes nothing, makes a job late
// or stops a chain.
pub fn harmless_rerun(base: Version, swap: Swap) -> Version? {
  if swap.distance(base.set) == 0 { return none }

  // Most swaps that are far apart make a job late at once, so their reruns are short.
  rerun = Version.watched(swap.apply(base.set), base.outcome.end, (task, job) => {
    if not base.outcome.missed[task].has(job) { fail NewMiss {} }
  }) catch _ {
    return none
  }

  if advice.adds_a_miss(base, rerun) or advice.stops_a_chain(base, rerun) { return none }
  rerun
}

fn count_harmed(comparison: Comparison, rerun: Version) -> Size {
  var count: Size = 0
  for chain in 0..rerun.set.chains.size {
    after = rerun.latency(chain)
    if not latency.is_worsened(comparison.after.latency(chain), after) { continue }
    verdict = latency.judge(comparison.old_latency(chain), after, comparison.budget(chain))
    if verdict.is_too_slow { count += 1 }
  }

  count
}

fn keep_better(edit best: [Candidate?], others: [Candidate?]) {
  require best.size == others.size
  claim is_as_good(best, old best) and is_as_good(best, others)

  for chain, other in others {
    candidate = other else continue
    if best[chain] is some(earlier) and earlier < candidate { continue }
    best[chain] = candidate
  }
}
