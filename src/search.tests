import ./plain_rules { Run }
import ./samples { crowd }
import ./sets { backward, with_priorities, with_settings }
import ./task_file

fn swaps_for(old_text: Str, new_text: Str) -> List<Swap?> {
  comparison = Comparison(task_file.parse(old_text), task_file.parse(new_text), 200)
  best_swaps(comparison).map(found => found?.swap)
}

const in_order = sets.in_micros(sets.drive) + "task hog period=10us run=3us priority=0 offset=1us"

test "a chain that isn't too slow gets no swap, even if one would help" {
  expect swaps_for(backward(in_order), backward(in_order)) == [none]
  expect swaps_for(in_order, backward(in_order)) == [Swap { first: 0, second: 1 }]
}

test "a swap may move two tasks that aren't on the chain" {
  text = """
    task pedal period=20us run=1us priority=9 deadline=1us writes=position
    task hog   period=20us run=3us priority=5 offset=2us
    task motor period=20us run=2us priority=3 reads=position
    task short period=20us run=1us priority=4 offset=1us deadline=1us
    task idle  period=20us run=1us priority=1 offset=15us
    chain drive: pedal -> motor
    """
  expect swaps_for(in_order, text) == [Swap { first: 1, second: 4 }]
}

// The motor waits for two other tasks. It gains most by a swap with the big one.
const held_up = """
  task big   period=20us run=5us priority=4 reads=position
  task small period=20us run=1us priority=3
  task pedal period=20us run=1us priority=9 deadline=1us writes=position
  task motor period=20us run=1us priority=2 reads=position
  chain drive: pedal -> motor

  """

// That swap slows this other chain.
const with_other = "{held_up}chain other: pedal -> big\n"

test "a swap that spares the other chains beats one that gains more" {
  expect swaps_for(in_order.replace("10us", "20us"), held_up) == [Swap { first: 0, second: 3 }]

  old_text = with_settings(with_other, "small priority=1")
  expect swaps_for(old_text, with_other) == [Swap { first: 1, second: 3 }, none]
}

test "slowing another chain doesn't count against a swap, unless that leaves it too slow" {
  // With small first, the other chain was as slow in the old set as the best swap makes it.
  old_text = with_settings(with_other, "small priority=5; motor priority=6")
  expect swaps_for(old_text, with_other) == [Swap { first: 0, second: 3 }, none]
}

test "another chain's budget decides whether slowing it counts against a swap" {
  new_text = "{with_other}budget drive age=2us"

  // Only swapping big and motor meets that budget, and it takes the other's age from 6us to 8us.
  (age, first) = each(("8us", 0), ("7us", 1))
  budgeted = "{new_text}\nbudget other age={age} reaction=28us"
  expect swaps_for(new_text, budgeted) == [Swap { first, second: 3 }, none]
  expect swaps_for(budgeted, new_text) == [Swap { first, second: 3 }, none]
}

test "only a budget, from either file, puts a swap ahead of one with a shorter reaction" {
  old_text = """
    task a period=10us run=1us priority=2 writes=x
    task b period=10us run=1us priority=1 reads=x
    task d period=20us run=2us priority=3
    task e period=20us run=2us priority=4
    chain c: a -> b
    """
  new_text = with_priorities(old_text, [2, 4, 1, 3])

  // Swapping a and b gives 4us and 14us. Swapping b and d gives the old set's 2us and 16us.
  budget = "\nbudget c age=2us"
  expect swaps_for(old_text, new_text) == [Swap { first: 0, second: 1 }]
  expect swaps_for(old_text + budget, new_text) == [Swap { first: 1, second: 2 }]
  expect swaps_for(old_text, new_text + budget) == [Swap { first: 1, second: 2 }]
}

test "of two swaps that do as well, the one with the closer priorities wins" {
  text = """
    task pedal period=20us run=1us priority=9 deadline=1us writes=position
    task hog   period=20us run=3us priority=5 offset=1us
    task idle  period=20us run=1us priority=IDLE offset=15us
    task motor period=20us run=1us priority=3 reads=position
    chain drive: pedal -> motor
    """

  // Any swap that puts motor above hog does as well as another.
  expect swaps_for(in_order, text.replace("IDLE", "6")) == [Swap { first: 1, second: 3 }]
  expect swaps_for(in_order, text.replace("IDLE", "2")) == [Swap { first: 1, second: 3 }]
}

test "it finds the best swap, wherever its two tasks are listed" {
  for second in 0..18 {
    for first in 0..second {
      comparison = Comparison(crowd(first, second, false), crowd(first, second, true), 300)
      expect best_swaps(comparison).map(found => found?.swap) == [Swap { first, second }]
    }
  }
}

// An update that only shuffles the priorities.
fn shuffled_update(seed: u64) -> Comparison {
  old_set = samples.random_set(seed)
  var new_set = copy old_set
  for position, task in old_set.tasks {
    new_set.tasks[(position + 1) % old_set.tasks.size].priority = task.priority
  }

  Comparison(old_set, new_set, 150)
}

test "it picks the very swap that the plain rules rank first" (seed: u64) {
  update = shuffled_update(seed)
  comparison =
    each(update, Comparison(update.before.set, samples.with_budgets(update.after.set, seed), 150))
  old_run = Run(comparison.before.set, 150)
  new_run = Run(comparison.after.set, 150)
  for chain, found in best_swaps(comparison) {
    expect found.map(best => (Int(best.swap.first), Int(best.swap.second)))
      == plain_rules.best_swap(old_run, new_run, chain)
  }
}
