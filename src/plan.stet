// Finds swaps that work together, by taking the best one for the set so far until none helps.
import parallel
import ./advice { Swap }
import ./comparison { Comparison, Version }
import ./latency { Latency }
import ./limits { Limits }
import ./search

pub type Plan {
  pub readonly swaps: List<Swap>,
  pub readonly rerun: Comparison,  // The old set, against the new one with all the swaps made.
}

// How far a set is from having no troubled chain. Each step lowers it, so a plan comes to an end.
data Shortfall { chains_not_flowing: Size, total_excess: i128 }

Shortfall is Ordered

// Steps are compared field by field, and the least is best.
data Step {
  leaves: Shortfall,
  distance: i128,
  first: Size,
  second: Size,
  chain: Size,  // A troubled chain that the swap shortens.
}

Step is Ordered

pub fn Plan.new(comparison: Comparison) -> Plan {
  limits = List.filled_by(comparison.after.set.chains.size, chain => comparison.limits(chain))
  var swaps = List<Swap>(), so_far = copy comparison
  while best_step(so_far, limits) is some(step) {
    swap = Swap { first: step.first, second: step.second }
    approved = advice.approve(so_far.after, step.chain, swap) else panic("a rerun repeats exactly")
    so_far.after = approved.rerun
    swaps.push(swap)
  }

  Plan { swaps, rerun: so_far }
}

// Here and below, `limits` has an item for each chain of the new set.
fn best_step(so_far: Comparison, limits: [Limits]) -> Step? {
  troubled = so_far.troubled_chains()
  if troubled.is_empty() { return none }

  base = so_far.after
  parts =
    parallel.filled_by(base.set.tasks.size, first => best_step_from(base, limits, troubled, first))
  var best: Step? = none
  for part in parts { best = better(best, part) }
  best
}

// Tries one task with each that's listed after it.
fn best_step_from(base: Version, limits: [Limits], troubled: [Size], first: Size) -> Step? {
  var best: Step? = none
  for second in first + 1..base.set.tasks.size {
    best = better(best, try_step(base, limits, troubled, Swap { first, second }))
  }

  best
}

fn better(one: Step?, other: Step?) -> Step? {
  if (one, other) is (some(a), some(b)) and b < a { other } else { one else other }
}

// It's none unless the swap qualifies.
fn try_step(base: Version, limits: [Limits], troubled: [Size], swap: Swap) -> Step? {
  rerun = try search.harmless_rerun(base, swap)
  chain = try troubled.first_where(at => latency.is_shortened(base.latency(at), rerun.latency(at)))
  if raises_an_excess(base, rerun, limits) { return none }

  // No chain has stopped, so this is lower just if one has begun to flow or the excess has fallen.
  leaves = shortfall(rerun, limits)
  if leaves >= shortfall(base, limits) { return none }
  Step { leaves, distance: swap.distance(base.set), first: swap.first, second: swap.second, chain }
}

// A chain that only begins to flow in the rerun had no excess to raise.
fn raises_an_excess(base: Version, rerun: Version, limits: [Limits]) -> Bool {
  for chain, limit in limits {
    before = excess(base.latency(chain), limit) else continue
    if excess(rerun.latency(chain), limit) is some(after) and after > before { return true }
  }

  false
}

fn shortfall(version: Version, limits: [Limits]) -> Shortfall {
  var total = Shortfall { chains_not_flowing: 0, total_excess: 0 }
  for chain, limit in limits {
    match excess(version.latency(chain), limit) {
      some(amount) => total.total_excess += amount
      none => total.chains_not_flowing += 1
    }
  }

  total
}

// It's none if the chain doesn't flow.
fn excess(figures: Latency, limit: Limits) -> Size? {
  :flowing(age, reaction) = figures else return none
  limit.excess(age, reaction)
}
