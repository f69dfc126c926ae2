import ./comparison { Comparison }
import ./plain_rules { Run }
import ./samples
import ./search

fn expect_plain_choice(seed: u64, update: u64) {
  (old_set, new_set) = samples.budgeted_update(samples.contested_set(seed), update)
  comparison = Comparison(old_set, new_set, 100)
  chosen = SavedSwaps(comparison.after, search.best_swaps(comparison))
  left_out = chosen.left_out.map(swap => (Int(swap.first), Int(swap.second)))
  expect (chosen.rerun.set, left_out)
    == plain_rules.with_saved_swaps(Run(old_set, 100), Run(new_set, 100))
}

test "it makes and leaves out the very swaps that the plain rules do" (seed: u64, update: u64) {
  expect_plain_choice(seed, update)
}

test "a job that an earlier swap rescued can't be made late again" {
  expect_plain_choice(32517, 32517)
}
