import ./plain_rules { Run }
import ./samples
import ./sets { with_settings }
import ./task_file

const backward = sets.backward(sets.in_micros(sets.heavy_drive))

fn approve_first_two(text: Str) -> Advice? {
  approve(Version(task_file.parse(text), 120), 0, Swap { first: 0, second: 1 })
}

test "a swap that puts the writer first is approved, and undoing it isn't" {
  advice = approve_first_two(backward) else panic("it shortens the chain")
  expect advice.rerun.latency(0) == :flowing(5, 15)
  expect advice.rerun.set.tasks.map(task => task.priority) == [3, 2]
  expect approve(advice.rerun, 0, advice.swap) is none
}

test "a swap that changes nothing isn't approved" {
  expect approve_first_two(with_settings(backward, "motor priority=2")) is none
}

test "a swap that makes a job late by one microsecond isn't approved" {
  expect approve_first_two(with_settings(backward, "motor deadline=5us")) is not none
  expect approve_first_two(with_settings(backward, "motor deadline=4us")) is none
}

test "a job that was already late doesn't stand in the way" {
  expect approve_first_two("{backward}task late period=10us run=1us priority=0 deadline=1us")
    is not none
}

test "rescuing many jobs doesn't pay for making a few late" {
  text = with_settings(backward, "pedal deadline=4us; motor deadline=5us")
    + "task rare period=60us run=1us priority=9"
  base = Version(task_file.parse(text), 120)
  rerun = Version(Swap { first: 0, second: 1 }.apply(base.set), 120)
  expect base.outcome.missed.map(jobs => jobs.count()) == [12, 0, 0]
  expect rerun.outcome.missed.map(jobs => jobs.count()) == [0, 2, 0]
  expect latency.is_shortened(base.latency(0), rerun.latency(0))
  expect approve_first_two(text) is none
}

test "a swap that cuts off another chain isn't approved" {
  text = """
    task a period=10us run=2us priority=2 writes=x,y
    task b period=10us run=3us priority=3 reads=x writes=y
    task d period=10us run=1us priority=1 reads=y
    chain c: a -> b
    """
  expect approve_first_two(text) is not none
  expect approve_first_two("{text}\nchain other: a -> d") is none
}

test "a swap that makes a stalled chain wait longer isn't approved, even if it then flows" {
  set = task_file.parse("""
    task a   period=10us run=2us priority=1 reads=y
    task b   period=10us run=3us priority=2 writes=y deadline=20us
    task log period=1ms  run=6us priority=9 offset=53us
    chain c: a
    chain other: b -> a
    """)

  // The log holds up the other chain's sample from 40us. The swap makes its every reaction 20us.
  swap = Swap { first: 0, second: 1 }
  expect Version(set, 59).latency(1) == :stalled(5, 19)
  expect Version(swap.apply(set), 59).latency(1) == :flowing(10, 20)
  expect approve(Version(set, 59), 0, swap) is none
  expect approve(Version(set, 60), 0, swap) is not none
}

test "it approves just the swaps that the plain rules allow" (seed: u64, end: u8) {
  set = samples.random_set(seed)
  base = Version(set, end)
  plain_base = Run(set, end)
  for second in 0..set.tasks.size {
    for first in 0..second {
      plain_rerun = plain_base.with_swap(first, second)
      for chain in 0..set.chains.size {
        expect (approve(base, chain, Swap { first, second }) is not none)
          == plain_rules.may_recommend(plain_base, plain_rerun, chain)
      }
    }
  }
}
