// Tries every swap of two priorities, on all cores, and picks the best one for each troubled chain.
import parallel
import ./advice { Advice, Swap }
import ./comparison { Comparison, Version }
import ./latency

// Candidates are compared field by field, and the least is best.
data Candidate {
  chains_harmed: Size,  // Other chains that get slower, and are troubled afterward.
  reaction: Int,
  age: Int,
  distance: i128,  // Between the two priorities, so that the smaller change wins a tie.
  first: Size,
  second: Size,
}

Candidate is Ordered

data NewMiss {}

// Returns an item for each chain of the new set. It's none if the chain isn't troubled, or if no
// swap can be approved for it.
pub fn best_swaps(comparison: Comparison) -> List<Advice?> {
  // Each swap was approved for the chain that it's listed under, against the new set.
  claim every chain, found in result {
    if found is some(best) {
      identical(advice.approve(comparison.after, chain, best.swap), found)
    }
  }

  troubled = comparison.troubled_chains()
  task_count = comparison.after.set.tasks.size
  nothing: List<Candidate?> = List.filled(comparison.after.set.chains.size, none)
  best = parallel.fold(
    if troubled.is_empty() { 0 } else { task_count },
    500,
    nothing,
    (edit found, first) => for second in first + 1..task_count {
      try_swap(comparison, troubled, Swap { first, second }, edit found)
    },
    (edit found, take others) => for chain, other in others {
      if other is some(candidate) { keep_better(edit found[chain], candidate) }
    },
  )

  List.filled_by(best.size, chain => {
    candidate = try best[chain]
    swap = Swap { first: candidate.first, second: candidate.second }
    advice.approve(comparison.after, chain, swap) else panic("a rerun repeats exactly")
  })
}

// One rerun serves all of the troubled chains.
fn try_swap(comparison: Comparison, troubled: [Size], swap: Swap, edit best: [Candidate?]) {
  base = comparison.after
  distance =
    (i128(base.set.tasks[swap.first].priority) - base.set.tasks[swap.second].priority).abs()
  if distance == 0 { return }

  // Most swaps that are far apart make a job late at once, so their reruns are short.
  rerun = Version.watched(swap.apply(base.set), base.outcome.end, (task, job) => {
    if not base.outcome.missed[task].has(job) { fail NewMiss {} }
  }) catch _ {
    return
  }

  if advice.adds_a_miss(base, rerun) or advice.stops_a_chain(base, rerun) { return }

  chains_harmed = count_harmed(comparison, rerun)
  for chain in troubled {
    after = rerun.latency(chain)
    if latency.is_shortened(base.latency(chain), after) and after is :flowing(age, reaction) {
      candidate = Candidate {
        chains_harmed,
        reaction,
        age,
        distance,
        first: swap.first,
        second: swap.second,
      }

      keep_better(edit best[chain], candidate)
    }
  }
}

fn count_harmed(comparison: Comparison, rerun: Version) -> Size {
  var count: Size = 0
  for chain in 0..rerun.set.chains.size {
    after = rerun.latency(chain)
    if latency.is_worsened(comparison.after.latency(chain), after)
        and latency.judge(comparison.old_latency(chain), after).is_troubled {
      count += 1
    }
  }

  count
}

fn keep_better(edit best: Candidate?, candidate: Candidate) {
  if best is some(earlier) and earlier < candidate { return }
  best = candidate
}
