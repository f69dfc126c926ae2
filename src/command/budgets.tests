// Budgets, and the lines about them.
import server/scenarios { CommandResult }
import ../sets { drive, heavy_drive, with_settings }
import ./tool { expect_line, refusal, run_on, with_tool }

test "a chain may get slower within its budget, and equal is within" with scenarios {
  old_text = "{drive}budget drive age=2.5ms reaction=15ms\n"
  new_text = "budget drive reaction=15ms age=2.5ms\n" + with_settings(drive, "motor run=1.5ms")
  report = """
    Ran each task set for 70ms.
    old: load 20.0%, no deadline missed
    new: load 25.0%, no deadline missed

    chain drive: slower, within budget
      pedal -> motor
           best age  worst age  worst reaction  overwritten unread
      old       2ms        2ms            12ms              0 of 7
      new     2.5ms      2.5ms          12.5ms              0 of 7
      Budget: age 2.5ms (0ms spare), reaction 15ms (2.5ms spare).

    Troubled chains: none

    """
  with_tool(() => {
    expect run_on(old_text, new_text) == CommandResult { exit_code: 0, stdout: report }
  })
}

test "the tighter of the two budgets counts, even for a chain that's faster or new" with scenarios {
  old_text = """
    task pedal period=10ms run=1ms priority=4 writes=position
    task motor period=10ms run=1ms priority=3 reads=position
    task radar period=10ms run=3ms priority=2 writes=range
    task brake period=10ms run=1ms priority=1 reads=range
    chain drive: pedal -> motor
    chain stop: radar -> brake
    budget drive age=2.499ms reaction=30ms
    budget stop reaction=12ms
    """
  new_text = """
    task pedal period=10ms run=1ms priority=4 writes=position
    task motor period=10ms run=1.5ms priority=3 reads=position
    task radar period=10ms run=2ms priority=2 writes=range
    task brake period=10ms run=1ms priority=1 reads=range,position
    chain drive: pedal -> motor
    chain stop: radar -> brake
    chain lift: pedal -> brake
    budget drive age=20ms reaction=20ms
    budget lift age=5ms
    """
  report = """
    Ran each task set for 70ms.
    old: load 60.0%, no deadline missed
    new: load 55.0%, no deadline missed

    chain drive: OVER BUDGET
      pedal -> motor
           best age  worst age  worst reaction  overwritten unread
      old       2ms        2ms            12ms              0 of 7
      new     2.5ms      2.5ms          12.5ms              0 of 7
      Budget: age 2.499ms (0.001ms over), reaction 20ms (7.5ms spare).

    chain stop: OVER BUDGET
      radar -> brake
           best age  worst age  worst reaction  overwritten unread
      old       4ms        4ms            14ms              0 of 7
      new       3ms        3ms            13ms              0 of 7
      Budget: reaction 12ms (1ms over).

    chain lift: OVER BUDGET
      pedal -> brake
           best age  worst age  worst reaction  overwritten unread
      new     5.5ms      5.5ms          15.5ms              0 of 7
      Budget: age 5ms (0.5ms over).

    Troubled chains: drive, stop, lift

    """
  with_tool(() => {
    expect run_on(old_text, new_text, "--no-swaps")
      == CommandResult { exit_code: 1, stdout: report }
  })
}

test "the longest budget gives an exact margin" with scenarios {
  with_tool(() => {
    result = run_on(heavy_drive, "{heavy_drive}budget drive reaction=1e9s")
    expect_line(result, 0, "  Budget: reaction 1000000000000ms (999999999985ms spare).")
  })
}

test "the budget line comes after remarks and trails, and before the lines about swaps"
    with scenarios {
  ending = """
        13ms  motor gives the output
      Budget: age 6ms (7ms over).
      No single priority swap shortens it safely.

    Troubled chains: drive

    """
  with_tool(() => {
    result = run_on(
      "{heavy_drive}budget drive age=6ms",
      with_settings(heavy_drive, "pedal period=20ms"),
      "--trace",
    )
    expect result.stdout.ends_with(ending)
  })
}

test "a budget can't name a chain that only the other file has" with scenarios {
  old_text = "{drive}chain sense: pedal\n"
  new_text = "{drive}budget drive age=5ms\nbudget sense age=5ms\n"
  with_tool(() => {
    expect run_on(old_text, new_text) == refusal("new:5: there is no chain named sense")
  })
}
