import ./plain_rules { Run }
import ./samples
import ./sets
import ./task_file

fn plan_for(old_text: Str, new_text: Str) -> Plan {
  Plan(Comparison(task_file.parse(old_text), task_file.parse(new_text), 300))
}

fn pairs(plan: Plan) -> List<(Int, Int)> {
  plan.swaps.map(swap => (Int(swap.first), Int(swap.second)))
}

const in_order = sets.in_micros(sets.drive)
const backward = sets.backward(in_order)

test "a chain that isn't too slow gets no step, even if one would help" {
  expect pairs(plan_for(in_order, backward)) == [(0, 1)]
  expect pairs(plan_for(backward, backward)) == []
  expect pairs(plan_for(in_order, "{backward}budget drive age=10us reaction=20us")) == []
}

test "a step has to lower the excess, and not just shorten the chain" {
  // Putting a above the hog takes its reaction from 15us to 12us, and leaves its age at 2us.
  text = """
    task a   period=10us run=2us priority=1
    task hog period=20us run=3us priority=2
    chain c: a
    """
  expect pairs(plan_for(text, "{text}\nbudget c age=1us reaction=14us")) == [(0, 1)]
  expect pairs(plan_for(text, "{text}\nbudget c age=1us reaction=15us")) == []
}

test "a step can't raise another chain's excess, however much it gains" {
  both_ways = """
    task a period=10us run=1us priority=1 reads=y writes=x
    task b period=10us run=1us priority=2 reads=x writes=y
    chain c: a -> b
    chain twin: a -> b
    chain back: b -> a
    budget c age=2us
    budget twin age=2us
    """
  expect pairs(plan_for(both_ways, "{both_ways}\nbudget back age=10us reaction=20us")) == [(0, 1)]
  expect pairs(plan_for(both_ways, "{both_ways}\nbudget back age=10us reaction=19us")) == []
}

test "a step may make a chain flow, though it's then over its budget" {
  drowned =
    "{in_order}task noise period=10us run=1us priority=2 writes=position\nbudget drive age=1us"
  plan = plan_for(in_order, drowned)
  expect Comparison(plan.rerun.before.set, task_file.parse(drowned), 300).verdict(0) == :silent
  expect plan.rerun.verdict(0) == :over_budget
}

test "a step has to shorten a chain that's too slow, and not just any chain" {
  text = """
    task a period=20us run=2us priority=2
    task b period=10us run=2us priority=3 reads=x
    task d period=10us run=2us priority=4 reads=x
    task e period=20us run=1us priority=1 writes=x
    chain c: e -> d
    chain other: e -> b
    budget c age=11us
    """

  // This swap lowers c's excess and shortens the other chain, but it lengthens c's reaction.
  set = task_file.parse(text)
  expect Run(set, 300).latencies == [:flowing(16, 26), :flowing(18, 28)]
  expect Run(set, 300).with_swap(2, 3).latencies == [:flowing(14, 27), :flowing(12, 23)]
  expect pairs(plan_for(text, text)) == []
}

test "a tie between steps goes by the first task listed, and then the second" {
  text = """
    task a period=10us run=1us priority=4 reads=x writes=y
    task b period=20us run=1us priority=2 writes=x
    task d period=20us run=1us priority=1
    task e period=20us run=2us priority=3 reads=y
    chain c: b -> a -> e
    budget c age=5us
    """

  // As a first step, swapping b and d does as well as swapping a and e.
  expect pairs(plan_for(text, text)) == [(0, 3), (1, 3)]
}

test "it finds the best step, wherever its two tasks are listed" {
  for second in 0..18 {
    for first in 0..second {
      comparison =
        Comparison(samples.crowd(first, second, false), samples.crowd(first, second, true), 300)
      expect pairs(Plan(comparison)) == [(first, second)]
    }
  }
}

test "it takes the very steps that the plain rules do" (seed: u64, update: u64, length: u8) {
  end = Int(length) + 1
  set = each(samples.random_set(seed), samples.roomy_set(seed))
  (old_set, new_set) = samples.budgeted_update(set, update)
  (steps, last_run) = plain_rules.plan(Run(old_set, end), Run(new_set, end))
  plan = Plan(Comparison(old_set, new_set, end))
  expect pairs(plan) == steps
  expect plan.rerun.after.set == last_run.set
}
