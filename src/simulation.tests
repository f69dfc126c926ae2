import ./plain
import ./samples
import ./sets { backward, heavy_drive, in_micros }
import ./task_file
import ./tracker { Delay }

fn run_text(text: Str, end: Micros) -> Outcome { run(task_file.parse(text), end) }

test "a value that's published as a job starts is read by that job" {
  chain = run_text(in_micros(heavy_drive), 100).chains[0]
  expect chain.worst_age == Delay { sampled: 0, output: 5 }
  expect chain.worst_reaction == Delay { sampled: 0, output: 15 }
}

test "a sample is taken when its job starts, and not when it's released" {
  text = backward(in_micros(heavy_drive))
  expect run_text(text, 100).chains[0].worst_age == Delay { sampled: 3, output: 13 }
}

test "two paths from one sensor to one motor keep their own ages" {
  text = """
    task sensor period=10us run=1us priority=4 writes=raw
    task filter period=30us run=1us priority=3 reads=raw writes=smooth
    task motor  period=10us run=1us priority=2 reads=raw,smooth
    chain direct: sensor -> motor
    chain filtered: sensor -> filter -> motor
    """
  chains = run_text(text, 90).chains
  expect chains.map(chain => chain.worst_age?.length() else 0) == [3, 22]
  expect chains[1].overwritten_unread(0) == 5
}

fn as_delay(times: (Int, Int)?) -> Delay? {
  (sampled, output) = try times
  Delay { sampled, output }
}

test "it agrees with walking backward through every job" (seed: u64, end: u8) {
  set = samples.random_set(seed)
  outcome = run(set, end)
  jobs = plain.schedule(set.tasks, end)
  for position, chain in set.chains {
    tracker = outcome.chains[position]
    outputs = plain.outputs(set.tasks, jobs, chain)
    expect tracker.best_age == as_delay(outputs.min_by(times => times.1 - times.0))
    expect tracker.worst_age == as_delay(outputs.min_by(times => times.0 - times.1))
    expect tracker.worst_reaction
      == as_delay(plain.reactions(outputs).min_by(times => times.0 - times.1))
    for stage in 0..chain.tasks.size - 1 {
      expect tracker.overwritten_unread(stage)
        == plain.overwritten_unread(set.tasks, jobs, chain, stage, end)
    }
  }

  var missed = List<(Int, Int)>()
  for task, numbers in outcome.missed {
    for number in numbers.iter() { missed.push((task, number)) }
  }

  expect missed == plain.misses(set.tasks, jobs, end)
}
