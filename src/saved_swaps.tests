import ./comparison { Comparison }
import ./plain_rules { Run }
import ./samples
import ./search
import ./sets { with_priorities }
import ./task_file
import ./task_set { TaskSet }

fn expect_plain_choice(old_set: TaskSet, new_set: TaskSet) -> SavedSwaps {
  comparison = Comparison(old_set, new_set, 100)
  chosen = SavedSwaps(comparison.after, search.best_swaps(comparison))
  left_out = chosen.left_out.map(swap => (Int(swap.first), Int(swap.second)))
  expect (chosen.rerun.set, left_out)
    == plain_rules.with_saved_swaps(Run(old_set, 100), Run(new_set, 100))
  chosen
}

test "it makes and leaves out the very swaps that the plain rules do" (seed: u64, update: u64) {
  (old_set, new_set) = samples.budgeted_update(samples.contested_set(seed), update)
  _ = expect_plain_choice(old_set, new_set)
}

test "a job that an earlier swap rescued can't be made late again" {
  old_text = """
    task t0 period=12us run=2us priority=7 offset=1us deadline=24us
    task t1 period=24us run=1us priority=6 reads=b3,b4 writes=b1
    task t2 period=12us run=2us priority=5 deadline=3us reads=b1 writes=b2
    task t3 period=12us run=1us priority=4 offset=2us deadline=2us writes=b3
    task t4 period=12us run=1us priority=3 offset=3us deadline=24us reads=b3 writes=b4
    task t5 period=12us run=1us priority=2 offset=4us deadline=24us writes=b2
    task t6 period=12us run=2us priority=1 deadline=4us reads=b2,b4
    chain c2: t5
    chain c1: t3 -> t4 -> t1
    chain c4: t4 -> t6
    chain c0: t3 -> t1
    chain c3: t1 -> t2 -> t6

    """
  new_set = task_file.parse(
    with_priorities(old_text, [5, 7, 6, 4, 2, 1, 3])
      + "budget c2 reaction=9us\nbudget c0 age=8us\nbudget c3 age=18us"
  )
  chosen = expect_plain_choice(task_file.parse(old_text), new_set)
  expect chosen.swaps == [Swap { first: 0, second: 5 }]
  expect chosen.left_out == [Swap { first: 0, second: 6 }, Swap { first: 3, second: 6 }]

  // The first swap rescues t3, and the last would make it late again, as it is in the new set.
  given = Run(new_set, 100)
  rescued = given.with_swap(0, 5)
  late_again = rescued.with_swap(3, 6)
  expect not rescued.misses.has((3, 0)) and late_again.misses.has((3, 0))
  expect late_again.misses.all(job => given.misses.has(job))
}
