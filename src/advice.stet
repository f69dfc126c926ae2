// Decides whether a priority swap may be recommended. Only this module can make an Advice, so a
// search can propose anything without being trusted.
import bitset { BitSet }
import ./comparison { Version }
import ./history
import ./latency { Latency, is_slowed }
import ./priority_swap { Swap }
import ./schedule { is_missed }
import ./simulation

pub type Advice { pub readonly swap: Swap, pub readonly rerun: Version }

// Reruns the set with the swap, and approves it if that shortens the chain and does no harm.
pub fn approve(base: Version, chain: Size, swap: Swap) -> Advice? {
  // The rerun is of this very swap, and is as long as the run that it's compared with.
  claim if result is some(advice) {
    advice.swap == swap
      and advice.rerun.set == swap.apply(base.set)
      and identical(advice.rerun.outcome, simulation.run(swap.apply(base.set), base.outcome.end))
  }

  claim if result is some(advice) { is_shorter(base.latency(chain), advice.rerun.latency(chain)) }

  // Every job that's late in the rerun was late already.
  claim if result is some(advice) { keeps_deadlines(base, advice.rerun) }

  // No chain that flowed is brought to a stop.
  claim if result is some(advice) {
    every other in 0..base.set.chains.size {
      if base.latency(other) is :flowing(_, _) { advice.rerun.latency(other) is :flowing(_, _) }
    }
  }

  // No sample of a chain that had stalled waits longer than the stall did.
  claim if result is some(advice) {
    every other in 0..base.set.chains.size {
      if base.latency(other) is :stalled(_, old_wait) {
        outputs = advice.rerun.outputs(other)
        not outputs.is_empty() and every times in outputs {
          history.waited(outputs, times.0, advice.rerun.outcome.end) <= old_wait
        }
      }
    }
  }

  // There's no other reason to refuse a swap.
  claim if Version(swap.apply(base.set), base.outcome.end) returns tried {
    (result is not none)
      == (is_shorter(base.latency(chain), tried.latency(chain))
        and keeps_deadlines(base, tried)
        and every other in 0..base.set.chains.size {
          keeps_going(base.latency(other), tried.latency(other))
        })
  }

  rerun = Version(swap.apply(base.set), base.outcome.end)
  if not latency.is_shortened(base.latency(chain), rerun.latency(chain)) { return none }
  if adds_a_miss(base, rerun) or stops_a_chain(base, rerun) { return none }
  Advice { swap, rerun }
}

// The chain flows afterward. If it did before, it gained on one measure and lost on neither.
spec fn is_shorter(before: Latency, after: Latency) -> Bool {
  match (before, after) {
    (:flowing(old_age, old_reaction), :flowing(age, reaction)) =>
      (age < old_age and reaction <= old_reaction) or (age <= old_age and reaction < old_reaction)
    (:stalled(_, waited), :flowing(_, reaction)) => reaction <= waited
    (:silent, :flowing(_, _)) => true
    else => false
  }
}

pub spec fn keeps_deadlines(base: Version, rerun: Version) -> Bool {
  every task in 0..rerun.set.tasks.size {
    every job: Int {
      if is_missed(rerun.set.tasks, rerun.outcome.end, task, job) {
        is_missed(base.set.tasks, base.outcome.end, task, job)
      }
    }
  }
}

// A chain that flowed still does, and one that had stalled waits no longer.
pub spec fn keeps_going(before: Latency, after: Latency) -> Bool {
  match before {
    :flowing(_, _) => after is :flowing(_, _)
    :stalled(_, old_wait) =>
      after is :flowing(_, waited) | :stalled(_, waited) and waited <= old_wait
    :silent => true
  }
}

// Counting misses wouldn't do, since a swap can rescue two jobs and make a third one late.
pub fn adds_a_miss(base: Version, rerun: Version) -> Bool {
  claim result == not keeps_deadlines(base, rerun)

  for task, jobs in rerun.outcome.missed {
    if not base.outcome.missed[task].has_all(jobs) { return true }
  }

  false
}

// If a buffer has several writers, a swap can cut off a chain without missing any deadline.
pub fn stops_a_chain(base: Version, rerun: Version) -> Bool {
  claim result == any chain in 0..base.set.chains.size {
    not keeps_going(base.latency(chain), rerun.latency(chain))
  }

  for chain in 0..base.set.chains.size {
    before = base.latency(chain)
    after = rerun.latency(chain)

    // A chain that flows throughout may be slowed, and the report then names it.
    if before is :flowing(_, _) and after is :flowing(_, _) { continue }
    if latency.is_worsened(before, after) { return true }
  }

  false
}

// The report's "But it slows" lines name these chains, and --save lets a swap slow no others.
pub fn slowed_chains(base: Version, rerun: Version) -> BitSet {
  claim every chain in 0..base.set.chains.size {
    result.has(chain) == is_slowed(base.latency(chain), rerun.latency(chain))
  }

  var chains = BitSet.new()
  for chain in 0..base.set.chains.size {
    if is_slowed(base.latency(chain), rerun.latency(chain)) { chains.add(chain) }
  }

  chains
}
