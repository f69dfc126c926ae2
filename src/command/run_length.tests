// How long a run lasts, when that's refused, and when the report warns that it may be too short.
import server/scenarios { CommandResult }
import ../micros
import ../samples
import ../sets { drive, heavy_drive, with_settings }
import ./tool { refusal, run_on, with_tool }

// The worst age and the worst reaction of each chain of the new set.
fn new_figures(report: Str) -> List<Text> {
  report.lines()
    .filter(line => line.starts_with("  new  "))
    .map(line => line.words().list()[2..4].join(" "))
}

fn too_many_jobs(length: Str) -> CommandResult {
  refusal(
    "these tasks need a run of {length}, with over 100,000,000 jobs, so choose a length with --for"
  )
}

test "a period that drifts against another is followed to its worst age" with scenarios {
  report = """
    Ran each task set for 300072.002ms.
    old: load 20.0%, no deadline missed
    new: load 20.0%, no deadline missed

    chain drive: SLOWER
      pedal -> motor
           best age  worst age  worst reaction  overwritten unread
      old      10ms       10ms            20ms          0 of 30008
      new       2ms   11.999ms            22ms          3 of 30008
      new: 3 samples overwritten in position, unread by motor
      No single priority swap shortens it safely.

    Troubled chains: drive

    """
  old_text = with_settings(drive, "motor offset=9ms")
  new_text = with_settings(drive, "motor period=10.001ms offset=1ms")
  with_tool(() => {
    expect run_on(old_text, new_text) == CommandResult { exit_code: 1, stdout: report }
  })
}

test "if the default run passes, a longer one shows nothing worse" (seed: u64) with scenarios {
  text = samples.file_text(samples.drifting_set(seed))
  with_tool(() => {
    default = run_on(text, text, "--no-swaps")
    expect default.exit_code <= 1
    if default.exit_code != 0 { return }

    heading = default.stdout.lines()[0]
    length = micros.parse(heading.trim_prefix("Ran each task set for ").trim_suffix("."))
      else panic("the report begins with the run's length")
    longer = run_on(text, text, "--no-swaps --for {3 * length}us")
    expect new_figures(longer.stdout) == new_figures(default.stdout)
    expect longer.exit_code == 0
  })
}

test "a default run with too many jobs is refused, and --for runs part of it" with scenarios {
  text = """
    task steer period=1ms run=100us priority=3 reads=lane
    task lidar period=16.667ms run=2ms priority=2
    task camera period=33.333ms run=5ms priority=1 writes=lane
    chain keep_lane: camera -> steer
    """
  report = """
    Ran each task set for 1000ms.
    That may not cover the whole schedule, so a longer run (--for) could find worse.
    old: load 37.0%, no deadline missed
    new: load 37.0%, no deadline missed

    chain keep_lane: same worst case
      camera -> steer
           best age  worst age  worst reaction  overwritten unread
      old     5.8ms   41.109ms        42.109ms             0 of 30
      new     5.8ms   41.109ms        42.109ms             0 of 30

    Troubled chains: none

    """
  with_tool(() => {
    expect run_on(text, text) == too_many_jobs("1666683401.666ms")
    expect run_on(text, text, "--for 1000ms") == CommandResult { exit_code: 0, stdout: report }
  })
}

test "a set's jobs are counted over the run that the other set needs" with scenarios {
  // This releases one job too many in the 1000.000001s that the other needs.
  busy = "task a period=10us run=1us priority=1\nchain c: a"
  slow = "task a period=200s run=1us priority=1 deadline=200.000001s\nchain c: a"
  (old_text, new_text) = each((busy, slow), (slow, busy))
  with_tool(() => {
    expect run_on(old_text, new_text) == too_many_jobs("1000000.001ms")
  })
}

test "a short run says that it may have missed something" with scenarios {
  with_tool(() => {
    expect run_on(drive, drive, "--for 69ms").stdout.contains("may not cover the whole schedule")
    expect not run_on(drive, drive, "--for 70ms").stdout.contains("may not cover")
  })
}

test "a run is short if it's short for either set" with scenarios {
  // This needs 120ms, and `drive` needs 70ms.
  slow = with_settings(drive, "motor period=20ms")
  (old_text, new_text) = each((drive[..], slow[..]), (slow[..], drive[..]))
  with_tool(() => {
    expect run_on(old_text, new_text, "--for 119ms").stdout.contains("may not cover")
    expect not run_on(old_text, new_text, "--for 120ms").stdout.contains("may not cover")
    expect run_on(old_text, new_text).stdout.starts_with("Ran each task set for 120ms.\nold: ")
  })
}

test "no run is long enough for an overloaded set" with scenarios {
  overloaded = "{heavy_drive}task h period=10ms run=6ms priority=0 deadline=1s"
  (old_text, new_text) = each((heavy_drive[..], overloaded[..]), (overloaded[..], heavy_drive[..]))
  options = each("", "--for 100s")
  with_tool(() => {
    expect run_on(old_text, new_text, options).stdout.contains("may not cover")
  })
}

test "a run is short if late jobs may still be carrying a sample" with scenarios {
  // The hog leaves room for each task to catch up just once a cycle, the last of them first.
  text = """
    task hog period=100ms run=95ms  priority=9
    task a   period=10ms  run=100us priority=1 writes=w
    task b   period=10ms  run=100us priority=2 reads=w writes=x
    task d   period=10ms  run=100us priority=3 reads=x writes=y
    task e   period=10ms  run=100us priority=4 reads=y writes=z
    task f   period=10ms  run=100us priority=5 reads=z
    chain c: a -> b -> d -> e -> f
    """
  with_tool(() => {
    short = run_on(text, text).stdout
    expect short.contains("chain c: NO OUTPUT") and short.contains("may not cover")
    long = run_on(text, text, "--for 1s").stdout
    expect long.contains("chain c: same worst case") and not long.contains("may not cover")
  })
}

test "a run is short if the schedule takes too long to repeat for any run" with scenarios {
  var text = "chain c: t1000003"
  for period in [1000003, 1000033, 1000037, 1000039] {
    text.add("\ntask t{period} period={period}us run=1us priority=1")
  }

  with_tool(() => {
    expect run_on(text, text, "--for 32s").stdout.contains("may not cover")
    expect run_on(text, text)
      == refusal("these tasks need a run of over 1e9s, so choose a length with --for")
  })
}
