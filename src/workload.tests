import ./latency
import ./plain
import ./samples
import ./simulation
import ./task_file

fn set_with(periods: [Str], run: Str = "1us") -> TaskSet {
  var text = "chain c: t0"
  for i, period in periods { text.add("\ntask t{i} period={period} run={run} priority=1") }
  task_file.parse(text)
}

test "a run covers three cycles, and the time to cross a chain" {
  set = set_with(["4ms", "6ms"])
  expect full_length(set) == 44_000 and default_length(set) == 44_000
}

test "a very long cycle is never cut short" {
  expect full_length(set_with(["9973us", "10007us"])) == 3 * 9973 * 10_007 + 2 * 9973
  expect default_length(set_with(["9973us", "10007us"])) == 3 * 9973 * 10_007 + 2 * 9973

  unrelated = set_with(["1000003us", "1000033us", "1000037us", "1000039us"])
  expect full_length(unrelated) is none and default_length(unrelated) is none
}

test "a slow task still gets three periods, if a run can be that long" {
  expect default_length(set_with(["1ms", "60s"])) == 180_002_000
  expect default_length(set_with(["1000000000s"])) is none
}

test "it counts the jobs that the plain model releases" (seed: u64, length: u8) {
  set = samples.random_set(seed)
  end = Int(length) + 1
  expect job_count(set, end) == plain.schedule(set.tasks, end).size
}

test "a count of jobs may be too large for an Int" {
  expect job_count(set_with(List.filled(10_000, "1us")), micros.max_micros)
    == i128(micros.max_micros) * 10_000
}

test "a load of exactly 100% isn't an overload" {
  expect not is_overloaded(set_with(["3ms", "3ms", "3ms"], "1ms"))
  expect not is_overloaded(set_with(["2ms", "2ms"], "1ms"))
  expect is_overloaded(set_with(["3ms", "3ms", "2.999ms"], "1ms"))
  expect load_percent(set_with(["4ms", "2ms"], "1ms")) == 75.0
}

test "a set that just fills the processor is overloaded by any more work" (
  parts: List<u16>,
  scale: u32,
  extra_period: Span,
) {
  // Each task takes its part of the whole, at a period of its own.
  shares = parts.map(part => Int(part) + 1) + [1]
  var text = ""
  for i, share in shares {
    factor = Int(scale) % 1_000_000 + i + 1
    text.add("task t{i} period={shares.sum() * factor}us run={share * factor}us priority=1\n")
  }

  expect not is_overloaded(task_file.parse(text))
  expect is_overloaded(
    task_file.parse("{text}task extra period={extra_period}us run=1us priority=1")
  )
}

test "a chain that another writer cuts off for good has stalled, even after a slow start" {
  set = task_file.parse("""
    task a     period=10us run=1us priority=3 writes=x
    task b     period=10us run=1us priority=1 reads=x
    task early period=10us run=1us priority=4 writes=x offset=21us  # blocks the chain
    task delay period=10us run=1us priority=5 offset=500us          # puts a after early
    task late  period=10us run=1us priority=2 writes=x offset=600us # blocks it again
    chain c: a -> b
    """)
  end = full_length(set) else panic("the periods are small")
  expect latency.measure(simulation.run(set, end).chains[0], end) is :stalled(_, _)
}
