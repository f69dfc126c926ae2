// The single swaps that the report recommends.
import server/scenarios { CommandResult }
import ../sets { backward, drive, heavy_drive, with_priorities, with_settings }
import ./tool { expect_line, run_on, with_tool }

test "a recommended swap is shown with its rerun, unless swaps are turned off" with scenarios {
  section = """
    chain drive: SLOWER
      pedal -> motor
            best age  worst age  worst reaction  overwritten unread
      old        5ms        5ms            15ms              0 of 7
      new       10ms       10ms            20ms              0 of 7
      swap       5ms        5ms            15ms              0 of 7
      Swap the priorities of pedal (2) and motor (3). The rerun adds no missed deadline.

    Troubled chains: drive

    """
  with_tool(() => {
    expect run_on(heavy_drive, backward(heavy_drive)).stdout.ends_with(section)
    expect not run_on(heavy_drive, backward(heavy_drive), "--no-swaps").stdout
      .lower_ascii()
      .contains("swap")
  })
}

test "a swap that would miss a deadline isn't recommended" with scenarios {
  with_tool(() => {
    result = run_on(heavy_drive, with_settings(backward(heavy_drive), "motor deadline=4ms"))
    expect_line(result, 1, "  No single priority swap shortens it safely.")
  })
}

test "a swap isn't recommended if it misses a deadline late in a long cycle" with scenarios {
  old_text = with_priorities(drive, [3, 2])
  new_text = with_settings(drive, "pedal priority=1; motor priority=3 deadline=2ms")
    + "task radio period=10.001ms run=1ms priority=2 offset=3ms"
  report = """
    Ran each task set for 300068ms.
    old: load 20.0%, no deadline missed
    new: load 30.0%, no deadline missed

    chain drive: SLOWER
      pedal -> motor
           best age  worst age  worst reaction  overwritten unread
      old       2ms        2ms            12ms          0 of 30007
      new       9ms       10ms            20ms          0 of 30007
      No single priority swap shortens it safely.

    Troubled chains: drive

    """
  with_tool(() => {
    expect run_on(old_text, new_text) == CommandResult { exit_code: 1, stdout: report }
  })
}

test "a recommendation names the chains that pay for it" with scenarios {
  both_ways = with_settings(backward(heavy_drive), "pedal reads=speed; motor writes=speed")
  with_tool(() => {
    result = run_on(heavy_drive, "{both_ways}chain back: motor -> pedal")
    expect_line(
      result,
      1,
      "  But it slows back: worst age 5ms -> 10ms, worst reaction 15ms -> 20ms.",
    )
  })
}

test "a swap that meets the budget beats one with a shorter reaction" with scenarios {
  old_text = """
    task pedal period=20ms run=1ms priority=3 writes=position
    task torque period=5ms run=2ms priority=4 reads=position writes=request
    task motor period=10ms run=1ms priority=2 reads=request
    task log period=20ms run=2ms priority=1
    chain drive: pedal -> torque -> motor
    """
  new_text = "{old_text}\nbudget drive age=11ms"
  report = """
    Ran each task set for 130ms.
    old: load 65.0%, no deadline missed
    new: load 65.0%, no deadline missed

    chain drive: OVER BUDGET
      pedal -> torque -> motor
            best age  worst age  worst reaction  overwritten unread
      old       11ms       22ms            31ms              0 of 7
      new       11ms       22ms            31ms              0 of 7
      swap       6ms       11ms            26ms              0 of 7
      Budget: age 11ms (11ms over).
      Swap the priorities of motor (2) and log (1). The rerun adds no missed deadline.

    Troubled chains: drive

    """
  with_tool(() => {
    expect run_on(old_text, new_text) == CommandResult { exit_code: 1, stdout: report }
  })
}

test "the best swap of 18 tasks is found, though it's of the 9th and the 18th" with scenarios {
  var old_text = ""
  for n in 1..=16 {
    if n == 9 {
      old_text.add("task pedal period=10ms run=1ms priority=21 writes=p\n")
    }

    old_text.add("task t{n} period=10ms run=100us priority={n}\n")
  }

  old_text.add("task motor period=10ms run=1ms priority=20 reads=p\nchain drive: pedal -> motor\n")
  new_text = old_text.replace("21 writes", "20 writes").replace("20 reads", "21 reads")
  report = """
    Ran each task set for 70ms.
    old: load 36.0%, no deadline missed
    new: load 36.0%, no deadline missed

    chain drive: SLOWER
      pedal -> motor
            best age  worst age  worst reaction  overwritten unread
      old        2ms        2ms            12ms              0 of 7
      new       10ms       10ms            20ms              0 of 7
      swap       2ms        2ms            12ms              0 of 7
      Swap the priorities of pedal (20) and motor (21). The rerun adds no missed deadline.

    Troubled chains: drive

    """
  with_tool(() => {
    expect run_on(old_text, new_text) == CommandResult { exit_code: 1, stdout: report }
  })
}
