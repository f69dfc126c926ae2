// Tries every swap of two priorities, on all cores. The search for single swaps and the plan both
// do that, and each has its own way to rate a swap.
import parallel
import ./advice
import ./comparison { Version }
import ./priority_swap { Swap }

// Returns the best rating of any swap for each of `goal_count` goals. `rate` gives a swap's rating
// for each goal, or none where the swap won't do. The least rating is the best.
pub fn best_of_all<T: Ordered + Plain>(
  task_count: Size,
  goal_count: Size,
  rate: pure fn(Swap) -> List<T?>,
) -> List<T?> {
  claim result.size == goal_count

  // No pair of tasks is left out.
  claim every first in 0..task_count {
    every second in first + 1..task_count { is_as_good(result, rate(Swap { first, second })) }
  }

  parts = parallel.filled_by(task_count, first => best_from(first, task_count, goal_count, rate))
  var best: List<T?> = List.filled(goal_count, none)
  for at, part in parts {
    invariant every done in 0..at { is_as_good(best, parts[done]) }

    keep_better(edit best, part)
  }

  best
}

// Tries one task with each that's listed after it.
fn best_from<T: Ordered + Plain>(
  first: Size,
  task_count: Size,
  goal_count: Size,
  rate: pure fn(Swap) -> List<T?>,
) -> List<T?> {
  claim result.size == goal_count
  claim every second in first + 1..task_count { is_as_good(result, rate(Swap { first, second })) }

  var best: List<T?> = List.filled(goal_count, none)
  for second in first + 1..task_count { keep_better(edit best, rate(Swap { first, second })) }
  best
}

// For each goal that `others` has a rating for, `best` has one that's at least as good.
pub spec fn is_as_good<T: Ordered + Exact>(best: [T?], others: [T?]) -> Bool {
  best.size == others.size and every goal, other in others {
    if other is some(rating) { best[goal] is some(kept) and kept <= rating }
  }
}

fn keep_better<T: Ordered + Plain>(edit best: [T?], others: [T?]) {
  require best.size == others.size
  claim is_as_good(best, old best) and is_as_good(best, others)

  for goal, other in others {
    rating = other else continue
    if best[goal] is some(earlier) and earlier < rating { continue }
    best[goal] = rating
  }
}

data NewMiss {}

// It's none if the swap can't be approved for any chain, since it changes nothing, makes a job late
// or stops a chain.
pub fn harmless_rerun(base: Version, swap: Swap) -> Version? {
  if swap.distance(base.set) == 0 { return none }

  // Most swaps that are far apart make a job late at once, so their reruns are short.
  rerun = Version.watched(swap.apply(base.set), base.outcome.end, (task, job) => {
    if not base.outcome.missed[task].has(job) { fail NewMiss {} }
  }) catch _ {
    return none
  }

  if advice.adds_a_miss(base, rerun) or advice.stops_a_chain(base, rerun) { return none }
  rerun
}
