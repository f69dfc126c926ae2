// The reads and writes that --trace lists.
import server/scenarios
import ../plain_report
import ../plain_rules { Run }
import ../samples
import ../sets { heavy_drive, with_settings }
import ./tool { run_on, with_tool }

test "--trace lists the reads and writes behind each age" with scenarios {
  trails = """
      old: best and worst age is 5ms - 0ms = 5ms
        0ms  pedal takes a sample
        2ms  pedal writes position
        2ms  motor reads position
        5ms  motor gives the output
      new: best age is 5ms - 0ms = 5ms
        0ms  pedal takes a sample
        2ms  pedal writes position
        2ms  motor reads position
        5ms  motor gives the output
      new: worst age is 13ms - 0ms = 13ms
         0ms  pedal takes a sample
         2ms  pedal writes position
        10ms  motor reads position
        13ms  motor gives the output
      No single priority swap shortens it safely.

    Troubled chains: drive

    """
  with_tool(() => {
    result = run_on(heavy_drive, with_settings(heavy_drive, "pedal period=20ms"), "--trace")
    expect result.stdout.ends_with(trails)
  })
}

test "every trail is the one that the plain model finds" (seed: u64, update: u64) with scenarios {
  old_run = Run(samples.random_set(seed), 100)
  new_run = Run(samples.random_update(old_run.set, update), 100)
  with_tool(() => {
    result =
      run_on(samples.file_text(old_run.set), samples.file_text(new_run.set), "--for 100us --trace")
    expect plain_report.trails_in(result.stdout) == plain_report.trails(old_run, new_run)
  })
}
