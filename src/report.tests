import ./latency { Latency }
import ./samples

test "if a run isn't called short, a longer one shows nothing new" (seed: u64) {
  set = each(samples.random_set(seed), samples.crowded_set(seed))

  // Going by 1us finds the very shortest such run, and by 5us one that often ends a little later.
  step = each(1, 5)

  // These sets repeat every 24us, and only an overloaded one may need over 1000us.
  var end = 1
  while end < 1000 and not is_full_run(Version(set, end)) { end += step }
  full = Version(set, end)
  expect is_full_run(full) == not workload.is_overloaded(set)
  if not is_full_run(full) { return }

  longer = Version(set, 5 * end)
  expect longer.outcome.missed.map(jobs => jobs.is_empty())
    == full.outcome.missed.map(jobs => jobs.is_empty())
  for chain in 0..set.chains.size {
    expected: Latency = match full.latency(chain) {
      // It never flows again.
      :stalled(age, waited) => :stalled(age, waited + 4 * end)
      else => full.latency(chain)
    }

    expect longer.latency(chain) == expected
    expect longer.outcome.chains[chain].best_age == full.outcome.chains[chain].best_age
  }
}
