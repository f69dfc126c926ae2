// Finds swaps that work together, by taking the best one for the set so far until none helps.
import ./advice
import ./comparison { Comparison, Version }
import ./latency { Latency }
import ./limits { Limits }
import ./priority_swap { Swap, is_swapped }
import ./trials { is_as_good }

pub type Plan {
  pub readonly swaps: List<Swap>,
  pub readonly rerun: Comparison,  // The old set, against the new one with all the swaps made.
}

// How far a set is from having no chain that's too slow. Each step lowers it, so a plan has to end.
data Shortfall { chains_not_flowing: Size, total_excess: i128 }

Shortfall is Ordered

// Steps are compared field by field, and the least is best.
data Step {
  leaves: Shortfall,
  distance: i128,
  swap: Swap,
  chain: Size,  // A chain that's too slow, and that the swap shortens.
}

Step is Ordered

pub fn Plan.new(comparison: Comparison) -> Plan {
  // The rerun is of the new set with just these swaps made in order, and is as long as its own run.
  claim identical(result.rerun.before, comparison.before)
  claim result.rerun.after.outcome.end == comparison.after.outcome.end
  claim is_swapped(comparison.after.set, result.swaps, result.rerun.after.set)

  // No job is newly late, and no chain is newly too slow or cut short.
  claim advice.keeps_deadlines(comparison.after, result.rerun.after)
  claim every chain in 0..comparison.after.set.chains.size {
    if result.rerun.verdict(chain).is_too_slow { comparison.verdict(chain).is_too_slow }
  }

  claim every chain in 0..comparison.after.set.chains.size {
    if comparison.keeps_ends(chain) { result.rerun.keeps_ends(chain) }
  }

  // However many steps it has, it ends only when the search finds no more.
  claim best_step(result.rerun, limits_in(comparison)) is none

  limits = limits_in(comparison)
  var swaps = List<Swap>(), so_far = copy comparison
  while best_step(so_far, limits) is some(step) {
    invariant identical(so_far.before, comparison.before)
    invariant so_far.after.outcome.end == comparison.after.outcome.end
    invariant is_swapped(comparison.after.set, swaps, so_far.after.set)
    invariant advice.keeps_deadlines(comparison.after, so_far.after)
    invariant keeps_within(comparison.after, so_far.after, limits)

    so_far.after = make_step(so_far.after, limits, step.chain, step.swap)
    swaps.push(step.swap)
  }

  Plan { swaps, rerun: so_far }
}

// Returns an item for each chain of the new set. No swap changes them.
fn limits_in(comparison: Comparison) -> List<Limits> {
  List.filled_by(comparison.after.set.chains.size, chain => comparison.limits(chain))
}

// The search keeps no reruns, so this repeats the chosen one, and checks again that it's harmless.
fn make_step(base: Version, limits: [Limits], chain: Size, swap: Swap) -> Version {
  require limits.size == base.set.chains.size
  claim result.set == swap.apply(base.set) and result.outcome.end == base.outcome.end
  claim advice.keeps_deadlines(base, result)
  claim keeps_within(base, result, limits)

  approved = advice.approve(base, chain, swap) else panic("a rerun repeats exactly")
  if raises_an_excess(base, approved.rerun, limits) { panic("a rerun repeats exactly") }
  approved.rerun
}

// Each chain that flowed within its limits still does.
spec fn keeps_within(base: Version, rerun: Version, limits: [Limits]) -> Bool {
  every chain, limit in limits {
    if latency.is_within(base.latency(chain), limit) {
      latency.is_within(rerun.latency(chain), limit)
    }
  }
}

fn best_step(so_far: Comparison, limits: [Limits]) -> Step? {
  spec wanted = so_far.too_slow_chains()
  spec count = so_far.after.set.tasks.size

  // If any chain is too slow, no pair of tasks is left out.
  claim wanted.is_empty() or every first in 0..count {
    every second in first + 1..count {
      is_as_good([result], [try_step(so_far.after, limits, wanted, Swap { first, second })])
    }
  }

  too_slow = so_far.too_slow_chains()
  if too_slow.is_empty() { return none }

  // A plan has just one goal, which is the whole set's shortfall.
  base = so_far.after
  trials.best_of_all(base.set.tasks.size, 1, swap => [try_step(base, limits, too_slow, swap)])[0]
}

// It's none unless the swap qualifies.
fn try_step(base: Version, limits: [Limits], too_slow: [Size], swap: Swap) -> Step? {
  rerun = try trials.harmless_rerun(base, swap)
  chain = try too_slow.first_where(at => latency.is_shortened(base.latency(at), rerun.latency(at)))
  if raises_an_excess(base, rerun, limits) { return none }

  // No chain has stopped, so this is lower just if one has begun to flow or the excess has fallen.
  leaves = shortfall(rerun, limits)
  if leaves >= shortfall(base, limits) { return none }
  Step { leaves, distance: swap.distance(base.set), swap, chain }
}

// A chain that only begins to flow in the rerun had no excess to raise.
fn raises_an_excess(base: Version, rerun: Version, limits: [Limits]) -> Bool {
  for chain, limit in limits {
    before = excess(base.latency(chain), limit) else continue
    if excess(rerun.latency(chain), limit) is some(after) and after > before { return true }
  }

  false
}

fn shortfall(version: Version, limits: [Limits]) -> Shortfall {
  var total = Shortfall { chains_not_flowing: 0, total_excess: 0 }
  for chain, limit in limits {
    match excess(version.latency(chain), limit) {
      some(amount) => total.total_excess += amount
      none => total.chains_not_flowing += 1
    }
  }

  total
}

// It's none if the chain doesn't flow.
fn excess(figures: Latency, limit: Limits) -> Size? {
  :flowing(age, reaction) = figures else return none
  limit.excess(age, reaction)
}
