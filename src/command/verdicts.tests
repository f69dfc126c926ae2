// A chain's figures and title, the heading, and the exit code.
import server/scenarios { CommandResult }
import ../plain_report
import ../plain_rules { Run }
import ../samples
import ../sets { backward, drive, heavy_drive, with_settings }
import ./tool { expect_line, run_on, with_tool }

test "an update that changes nothing has no trouble" with scenarios {
  with_tool(() => {
    expect_line(run_on(drive, drive), 0, "chain drive: same worst case")
    expect_line(run_on(drive, drive), 0, "Troubled chains: none")
  })
}

test "an update that meets every deadline can still slow a chain" with scenarios {
  report = """
    Ran each task set for 120ms.
    old: load 50.0%, no deadline missed
    new: load 35.0%, no deadline missed

    chain drive: SLOWER
      pedal -> motor
           best age  worst age  worst reaction  overwritten unread
      old       5ms        5ms            15ms             0 of 12
      new       5ms        5ms            25ms             5 of 12
      new: 5 samples overwritten in position, unread by motor
      No single priority swap shortens it safely.

    Troubled chains: drive

    """
  with_tool(() => {
    expect run_on(heavy_drive, with_settings(heavy_drive, "motor period=20ms"))
      == CommandResult { exit_code: 1, stdout: report }
  })
}

test "among equal priorities, listing the tasks in another order can slow a chain" with scenarios {
  pedal = "task pedal period=10ms run=1ms priority=1 writes=position\n"
  motor = "task motor period=10ms run=2ms priority=1 reads=position\n"
  lamp = "task lamp period=10ms run=1ms priority=1 offset=500us reads=position\n"
  chains = "chain drive: pedal -> motor\nchain light: pedal -> lamp"
  report = """
    Ran each task set for 71ms.
    old: load 40.0%, no deadline missed
    new: load 40.0%, no deadline missed

    chain drive: SLOWER
      pedal -> motor
           best age  worst age  worst reaction  overwritten unread
      old       3ms        3ms            13ms              0 of 8
      new      10ms       10ms            20ms              0 of 7
      No single priority swap shortens it safely.

    chain light: faster
      pedal -> lamp
           best age  worst age  worst reaction  overwritten unread
      old       4ms        4ms            14ms              0 of 8
      new       2ms        2ms            12ms              0 of 7

    Troubled chains: drive

    """
  with_tool(() => {
    expect run_on(pedal + motor + lamp + chains, lamp + motor + pedal + chains)
      == CommandResult { exit_code: 1, stdout: report }
  })
}

test "a row has both ages, and adds up what was lost in every buffer" with scenarios {
  text = """
    task a period=10ms run=1ms priority=3 writes=x
    task b period=20ms run=1ms priority=2 reads=x writes=y
    task d period=30ms run=1ms priority=1 reads=y
    chain c: a -> b -> d
    """
  lines = """
      new       3ms       12ms            43ms             6 of 12
      old: 5 samples overwritten in x, unread by b
      old: 1 sample overwritten in y, unread by d
      new: 5 samples overwritten in x, unread by b
      new: 1 sample overwritten in y, unread by d
    """
  with_tool(() => {
    expect run_on(text, text, "--for 115ms").stdout.contains(lines)
  })
}

test "the longest times and the farthest priorities give exact answers" with scenarios {
  text = """
    task a period=1e8s run=2e7s priority=HIGH deadline=1e9s writes=x
    task b period=1e8s run=3e7s priority=LOW deadline=1e9s reads=x
    task last period=1e9s run=1e9s priority=0 offset=1e9s
    chain c: a -> b
    """
  (high, low) = ("{Int.max_value()}", "{Int.min_value()}")
  with_tool(() => {
    result = run_on(
      text.replace("HIGH", high).replace("LOW", low),
      text.replace("HIGH", low).replace("LOW", high),
      "--for 1e9s",
    )
    expect plain_report.findings_in(result.stdout) == [
      "chain c: SLOWER",
      "old 50000000000ms 50000000000ms 150000000000ms 0 of 10",
      "new 100000000000ms 100000000000ms 200000000000ms 0 of 10",
      "swap 50000000000ms 50000000000ms 150000000000ms 0 of 10",
      "Swap the priorities of a ({low}) and b ({high}). The rerun adds no missed deadline.",
      "Troubled chains: c",
    ]
  })
}

// Each of these sets has a chain with no output.
table Silence | set: Text                                       | reason: Str {
  renamed     | with_settings(drive, "motor reads=speed")       | "motor reads no buffer that pedal writes"
  starved     | "{drive}task hog period=1ms run=1ms priority=9" | "pedal never ran"
  unfinished  | with_settings(drive, "motor run=3s")            | "motor never finished a job that had a sample"
  drowned     | "{drive}task noise period=10ms run=1ms priority=2 writes=position" | "motor never read a sample from pedal"
}

test "a chain with no output is flagged with its cause, even if it had none before" with scenarios {
  silence = each(Silence.all)
  with_tool(() => {
    for old_text in [drive, silence.set[..]] {
      result = run_on(old_text, silence.set, "--trace")
      expect_line(result, 1, "chain drive: NO OUTPUT")
      expect_line(result, 1, "  new: no output, since {silence.reason}")
      expect_line(result, 1, "Troubled chains: drive")
    }

    expect_line(run_on(silence.set, drive), 0, "chain drive: recovered")
  })
}

test "the cause of a silence names the right tasks, further down a chain too" with scenarios {
  longer = with_settings(drive, "motor writes=speed").replace("-> motor", "-> motor -> dial")
    + "task dial period=10ms run=1ms priority=0"
  (rest, reason) = each(
    ("", "dial reads no buffer that motor writes"),
    (
      " reads=speed\ntask noise period=10ms run=1ms priority=1 writes=speed",
      "dial never read a sample from motor",
    ),
  )
  with_tool(() => expect_line(run_on(drive, longer + rest), 1, "  new: no output, since {reason}"))
}

test "a chain that stops partway is flagged as stalled" with scenarios {
  with_tool(() => {
    result = run_on(
      heavy_drive,
      "{heavy_drive}task h period=10ms run=10ms priority=9 offset=30ms",
      "--for 0.1s --no-swaps",
    )
    expect_line(
      result,
      1,
      "new: load 150.0% (OVERLOADED), DEADLINES MISSED: 7 by pedal, 7 by motor",
    )
    expect_line(result, 1, "chain drive: STALLED")
    expect_line(result, 1, "  new       5ms        5ms       over 80ms              0 of 3")
    expect_line(
      result,
      1,
      "  new: no sample newer than the one at 20ms had come out when the run ended",
    )
  })
}

test "a task that takes over the processor stalls a chain, and makes its jobs late" with scenarios {
  old_text = with_settings(drive, "motor run=2ms")
  new_text = "{old_text}task flash period=10ms run=10ms priority=9 offset=30ms"
  report = """
    Ran each task set for 100ms.
    That may not cover the whole schedule, so a longer run (--for) could find worse.
    old: load 30.0%, no deadline missed
    new: load 130.0% (OVERLOADED), DEADLINES MISSED: 7 by pedal, 7 by motor

    chain drive: STALLED
      pedal -> motor
           best age  worst age  worst reaction  overwritten unread
      old       3ms        3ms            13ms             0 of 10
      new       3ms        3ms       over 80ms              0 of 3
      new: no sample newer than the one at 20ms had come out when the run ended

    Troubled chains: drive

    """
  with_tool(() => {
    expect run_on(old_text, new_text, "--for 100ms --no-swaps")
      == CommandResult { exit_code: 1, stdout: report }
  })
}

test "a slower chain is flagged, even if the old set's run ended during a stall" with scenarios {
  // The log holds up the old chain from 990ms. The new one's worst reaction is 20ms.
  logging = "{heavy_drive}task log period=1s run=8ms priority=9 offset=990ms"
  (length, old_wait) = each(("998ms", "18ms"), ("1002ms", "22ms"))
  with_tool(() => {
    result = run_on(logging, backward(heavy_drive), "--for {length}")
    expect_line(result, 1, "chain drive: SLOWER")
    expect result.stdout.contains("5ms       over {old_wait}")
  })
}

test "a missed deadline or an overload is trouble, though the chains are fine" with scenarios {
  with_tool(() => {
    late = run_on(heavy_drive, with_settings(heavy_drive, "motor deadline=4ms"), "--for 70ms")
    expect_line(late, 1, "new: load 50.0%, DEADLINES MISSED: 7 by motor")
    overloaded =
      run_on(heavy_drive, "{heavy_drive}task h period=10ms run=6ms priority=0 deadline=1s")
    expect_line(overloaded, 1, "new: load 110.0% (OVERLOADED), no deadline missed")
    expect late.stdout.ends_with("none\n") and overloaded.stdout.ends_with("none\n")
  })
}

test "an update that recovers a chain fails if it misses a deadline by 1us" with scenarios {
  old_text = with_settings(drive, "motor run=2ms reads=positon")
  new_text = with_settings(drive, "motor run=2ms deadline=2.999ms")
  report = """
    Ran each task set for 70ms.
    old: load 30.0%, no deadline missed
    new: load 30.0%, DEADLINES MISSED: 7 by motor

    chain drive: recovered
      pedal -> motor
           best age  worst age  worst reaction  overwritten unread
      old         -          -               -              0 of 0
      new       3ms        3ms            13ms              0 of 7
      old: no output, since motor reads no buffer that pedal writes

    Troubled chains: none

    """
  with_tool(() => {
    expect run_on(old_text, new_text) == CommandResult { exit_code: 1, stdout: report }
  })
}

test "an overload is found, however slight it is" with scenarios {
  // In each cycle of 10007 * 10009 * 10061us, these ask for 1us more than there is.
  text = """
    task a period=10007us run=6764us priority=3
    task b period=10009us run=2406us priority=2
    task d period=10061us run=842us  priority=1 deadline=1s
    chain c: a
    """
  with_tool(() => {
    result = run_on(text, text, "--for 1s")
    expect_line(result, 1, "new: load 100.0% (OVERLOADED), no deadline missed")
  })
}

test "the report and the exit code agree with the plain model" (seed: u64, update: u64, length: u8)
    with scenarios {
  end = Int(length) + 1
  old_set = samples.random_set(seed)
  new_set = samples.random_update(old_set, update)
  (old_run, new_run) = each(
    (Run(old_set, end), Run(new_set, end)),
    (Run(old_set, end), Run(samples.rerouted(new_set, seed), end)),
    (Run(old_set, end), Run(samples.with_budgets(samples.rerouted(old_set, update), seed), end)),
    (
      Run(samples.with_budgets(old_set, seed), end),
      Run(samples.with_budgets(new_set, update), end),
    ),
  )
  with_tool(() => {
    result = run_on(samples.file_text(old_run.set), samples.file_text(new_run.set), "--for {end}us")
    expect plain_report.findings_in(result.stdout) == plain_report.findings(old_run, new_run)
    expect result.exit_code == plain_report.exit_code(old_run, new_run)

    loads = result.stdout.lines().filter(line => line.contains(": load "))
    expect loads[0].ends_with(plain_report.deadlines(old_run))
    expect loads[1].ends_with(plain_report.deadlines(new_run))
  })
}
