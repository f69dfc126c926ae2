// The reads and writes that --trace lists.
import server/scenarios { CommandResult }
import ../plain_report
import ../plain_rules { Run }
import ../samples
import ../sets { backward, drive, heavy_drive, with_settings }
import ./tool { run_on, with_tool }

test "--trace lists the reads and writes behind each age" with scenarios {
  trails = """
      old: best and worst age is 5ms - 0ms = 5ms
        0ms  pedal takes a sample
        2ms  pedal writes position
        2ms  motor reads position
        5ms  motor gives the output
      new: best age is 5ms - 0ms = 5ms
        0ms  pedal takes a sample
        2ms  pedal writes position
        2ms  motor reads position
        5ms  motor gives the output
      new: worst age is 13ms - 0ms = 13ms
         0ms  pedal takes a sample
         2ms  pedal writes position
        10ms  motor reads position
        13ms  motor gives the output
      No single priority swap shortens it safely.

    Troubled chains: drive

    """
  with_tool(() => {
    result = run_on(heavy_drive, with_settings(heavy_drive, "pedal period=20ms"), "--trace")
    expect result.stdout.ends_with(trails)
  })
}

test "a swap's row has trails too" with scenarios {
  old_text = with_settings(drive, "pedal priority=3; motor priority=2 run=2ms")
    + "task log period=20ms run=3ms priority=1 offset=2ms\nbudget drive age=4ms\n"
  new_text = with_settings(old_text, "log priority=4")
    + "task idle period=20ms run=1ms priority=0 offset=15ms"
  report = """
    Ran each task set for 130ms.
    old: load 45.0%, no deadline missed
    new: load 50.0%, no deadline missed

    chain drive: OVER BUDGET
      pedal -> motor
            best age  worst age  worst reaction  overwritten unread
      old        3ms        3ms            13ms             0 of 13
      new        3ms        6ms            16ms             0 of 13
      swap       3ms        3ms            13ms             0 of 13
      old: best and worst age is 3ms - 0ms = 3ms
        0ms  pedal takes a sample
        1ms  pedal writes position
        1ms  motor reads position
        3ms  motor gives the output
      new: best age is 13ms - 10ms = 3ms
        10ms  pedal takes a sample
        11ms  pedal writes position
        11ms  motor reads position
        13ms  motor gives the output
      new: worst age is 6ms - 0ms = 6ms
        0ms  pedal takes a sample
        1ms  pedal writes position
        1ms  motor reads position
        6ms  motor gives the output
      swap: best and worst age is 3ms - 0ms = 3ms
        0ms  pedal takes a sample
        1ms  pedal writes position
        1ms  motor reads position
        3ms  motor gives the output
      Budget: age 4ms (2ms over).
      Swap the priorities of log (4) and idle (0). The rerun adds no missed deadline.

    Troubled chains: drive

    """
  with_tool(() => {
    expect run_on(old_text, new_text, "--trace") == CommandResult { exit_code: 1, stdout: report }
  })
}

test "so do a plan's row and a dropped chain's" with scenarios {
  set = with_settings(drive, "motor run=2ms")
  report = """
    Ran each task set for 70ms.
    old: load 30.0%, no deadline missed
    new: load 30.0%, no deadline missed

    chain drive: SLOWER
      pedal -> motor
            best age  worst age  worst reaction  overwritten unread
      old        3ms        3ms            13ms              0 of 7
      new       10ms       10ms            20ms              0 of 7
      plan       3ms        3ms            13ms              0 of 7
      old: best and worst age is 3ms - 0ms = 3ms
        0ms  pedal takes a sample
        1ms  pedal writes position
        1ms  motor reads position
        3ms  motor gives the output
      new: best and worst age is 12ms - 2ms = 10ms
         2ms  pedal takes a sample
         3ms  pedal writes position
        10ms  motor reads position
        12ms  motor gives the output
      plan: best and worst age is 3ms - 0ms = 3ms
        0ms  pedal takes a sample
        1ms  pedal writes position
        1ms  motor reads position
        3ms  motor gives the output

    chain sense: DROPPED
      pedal
           best age  worst age  worst reaction  overwritten unread
      old       1ms        1ms            11ms              0 of 7
      old: best and worst age is 1ms - 0ms = 1ms
        0ms  pedal takes a sample
        1ms  pedal gives the output

    Plan:
      1. Swap the priorities of pedal (2) and motor (3).
      Still troubled: sense

    Troubled chains: drive, sense

    """
  with_tool(() => {
    expect run_on("{set}chain sense: pedal", backward(set), "--plan --trace")
      == CommandResult { exit_code: 1, stdout: report }
  })
}

test "every trail is the one that the plain model finds" (seed: u64, update: u64) with scenarios {
  old_run = Run(samples.random_set(seed), 100)
  new_run = Run(samples.random_update(old_run.set, update), 100)
  with_tool(() => {
    result =
      run_on(samples.file_text(old_run.set), samples.file_text(new_run.set), "--for 100us --trace")
    expect plain_report.trails_in(result.stdout) == plain_report.trails(old_run, new_run)
  })
}
