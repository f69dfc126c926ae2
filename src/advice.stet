// Decides whether a priority swap may be recommended. Only this module can make an Advice, so a
// search can propose anything without being trusted.
import ./comparison { Version }
import ./latency
import ./task_set { TaskSet }

// Two tasks that exchange their priorities.
pub data Swap { first: Size, second: Size }

pub type Advice { pub readonly swap: Swap, pub readonly rerun: Version }

pub fn Swap.apply(self, set: TaskSet) -> TaskSet {
  var swapped = copy set
  swapped.tasks[@first].priority = set.tasks[@second].priority
  swapped.tasks[@second].priority = set.tasks[@first].priority
  swapped
}

// Reruns the set with the swap, and approves it if that shortens the chain and does no harm.
pub fn approve(base: Version, chain: Size, swap: Swap) -> Advice? {
  rerun = Version(swap.apply(base.set), base.outcome.end)
  if not latency.is_shortened(base.latency(chain), rerun.latency(chain)) { return none }
  if adds_a_miss(base, rerun) or stops_a_chain(base, rerun) { return none }
  Advice { swap, rerun }
}

// Counting misses wouldn't do, since a swap can rescue two jobs and make a third one late.
fn adds_a_miss(base: Version, rerun: Version) -> Bool {
  for task, jobs in rerun.outcome.missed {
    if not base.outcome.missed[task].has_all(jobs) { return true }
  }

  false
}

// If a buffer has several writers, a swap can cut off a chain without missing any deadline.
pub fn stops_a_chain(base: Version, rerun: Version) -> Bool {
  for chain in 0..base.set.chains.size {
    after = rerun.latency(chain)
    if after is not :flowing(_, _) and latency.is_worsened(base.latency(chain), after) {
      return true
    }
  }

  false
}
