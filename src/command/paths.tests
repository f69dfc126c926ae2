// Pairing the two sets' chains, and those that are new, dropped, rerouted or cut short.
import server/scenarios { CommandResult }
import ../sets { drive, with_priorities, with_settings }
import ./tool { expect_line, run_on, with_tool }

const three_tasks = """
  task pedal period=10ms run=1ms priority=3 writes=position
  task torque period=10ms run=1ms priority=2 reads=position writes=request
  task motor period=10ms run=1ms priority=1 reads=request

  """

test "chains are paired by name, and one that's in only one set is still shown" with scenarios {
  with_tool(() => {
    result = run_on("{drive}chain gone: pedal", "chain fresh: motor\n{drive}")
    expect_line(result, 1, "chain drive: same worst case")
    expect_line(result, 1, "chain gone: DROPPED")
    expect_line(result, 1, "chain fresh: only in the new set")
    expect_line(result, 1, "Troubled chains: gone")
    expect_line(run_on(drive, "chain fresh: motor\n{drive}"), 0, "chain fresh: only in the new set")
  })
}

test "a typo in a chain's name doesn't hide a slowdown" with scenarios {
  new_text = with_priorities(drive, [1, 2]).replace("drive", "driev")
  report = """
    Ran each task set for 70ms.
    old: load 20.0%, no deadline missed
    new: load 20.0%, no deadline missed

    chain driev: only in the new set
      pedal -> motor
           best age  worst age  worst reaction  overwritten unread
      new      10ms       10ms            20ms              0 of 7

    chain drive: DROPPED
      pedal -> motor
           best age  worst age  worst reaction  overwritten unread
      old       2ms        2ms            12ms              0 of 7

    Troubled chains: drive

    """
  with_tool(() => {
    expect run_on(drive, new_text) == CommandResult { exit_code: 1, stdout: report }
  })
}

test "dropped chains are named last, in the old file's order, and get no swaps" with scenarios {
  old_text = drive.replace("chain", "chain sense: pedal\nchain") + "chain act: motor"
  new_text = with_priorities(drive, [1, 2])
  report = """
    Ran each task set for 70ms.
    old: load 20.0%, no deadline missed
    new: load 20.0%, no deadline missed

    chain drive: SLOWER
      pedal -> motor
            best age  worst age  worst reaction  overwritten unread
      old        2ms        2ms            12ms              0 of 7
      new       10ms       10ms            20ms              0 of 7
      swap       2ms        2ms            12ms              0 of 7
      Swap the priorities of pedal (1) and motor (2). The rerun adds no missed deadline.

    chain sense: DROPPED
      pedal
           best age  worst age  worst reaction  overwritten unread
      old       1ms        1ms            11ms              0 of 7

    chain act: DROPPED
      motor
           best age  worst age  worst reaction  overwritten unread
      old       1ms        1ms            11ms              0 of 7

    Troubled chains: drive, sense, act

    """
  with_tool(() => {
    expect run_on(old_text, new_text) == CommandResult { exit_code: 1, stdout: report }
  })
}

test "a dropped chain is troubled even if it had no output" with scenarios {
  with_tool(() => {
    result = run_on("{drive}chain dead: motor -> pedal", drive)
    expect_line(result, 1, "chain dead: DROPPED")
    expect_line(result, 1, "  old: no output, since pedal reads no buffer that motor writes")
    expect_line(result, 1, "Troubled chains: dead")
  })
}

test "a chain that takes a shorter path is faster, and both paths are shown" with scenarios {
  with_tool(() => {
    looped = with_settings(drive, "motor reads=position,speed writes=speed")
    result = run_on(looped.replace("pedal -> motor", "pedal -> motor -> motor"), drive)
    expect result.stdout.contains(
      "chain drive: faster\n  old: pedal -> motor -> motor\n  new: pedal -> motor\n"
    )
    expect result.exit_code == 0
  })
}

test "a chain may gain tasks at either end" with scenarios {
  old_text = "{three_tasks}chain drive: pedal -> torque\nchain act: torque -> motor"
  new_text = """
    {three_tasks}
    chain drive: pedal -> torque -> motor
    chain act: pedal -> torque -> motor
    budget drive age=5ms reaction=15ms
    budget act age=5ms reaction=15ms
    """
  report = """
    Ran each task set for 90ms.
    old: load 30.0%, no deadline missed
    new: load 30.0%, no deadline missed

    chain drive: slower, within budget
      old: pedal -> torque
      new: pedal -> torque -> motor
           best age  worst age  worst reaction  overwritten unread
      old       2ms        2ms            12ms              0 of 9
      new       3ms        3ms            13ms              0 of 9
      Budget: age 5ms (2ms spare), reaction 15ms (2ms spare).

    chain act: slower, within budget
      old: torque -> motor
      new: pedal -> torque -> motor
           best age  worst age  worst reaction  overwritten unread
      old       2ms        2ms            12ms              0 of 9
      new       3ms        3ms            13ms              0 of 9
      Budget: age 5ms (2ms spare), reaction 15ms (2ms spare).

    Troubled chains: none

    """
  with_tool(() => {
    expect run_on(old_text, new_text) == CommandResult { exit_code: 0, stdout: report }
  })
}

test "a chain that loses its last task is cut short, and gets no swap" with scenarios {
  old_text = "{three_tasks}chain drive: pedal -> torque -> motor\nbudget drive age=5ms"
  new_text = "{with_priorities(three_tasks, [3, 1, 2])}chain drive: pedal -> torque"
  report = """
    Ran each task set for 90ms.
    old: load 30.0%, no deadline missed
    new: load 30.0%, no deadline missed

    chain drive: CUT SHORT
      old: pedal -> torque -> motor
      new: pedal -> torque
           best age  worst age  worst reaction  overwritten unread
      old       3ms        3ms            13ms              0 of 9
      new       3ms        3ms            13ms              0 of 9
      Budget: age 5ms (2ms spare).

    Troubled chains: drive

    """
  with_tool(() => {
    expect run_on(old_text, new_text) == CommandResult { exit_code: 1, stdout: report }
  })
}

test "a loop is cut short if it no longer comes back to its first task" with scenarios {
  old_text = """
    task a period=10ms run=1ms priority=2 reads=y writes=x
    task b period=10ms run=1ms priority=1 reads=x writes=y
    chain loop: a -> b -> a
    chain one: b
    """
  new_text = old_text.replace("a -> b -> a", "a -> b")
  report = """
    Ran each task set for 90ms.
    old: load 20.0%, no deadline missed
    new: load 20.0%, no deadline missed

    chain loop: CUT SHORT
      old: a -> b -> a
      new: a -> b
           best age  worst age  worst reaction  overwritten unread
      old      11ms       11ms            21ms              0 of 9
      new       2ms        2ms            12ms              0 of 9

    chain one: same worst case
      b
           best age  worst age  worst reaction  overwritten unread
      old       1ms        1ms            11ms              0 of 9
      new       1ms        1ms            11ms              0 of 9

    Troubled chains: loop

    """
  with_tool(() => {
    expect run_on(old_text, new_text) == CommandResult { exit_code: 1, stdout: report }
  })
}

test "a chain needs its old first task and, later on, its old last one" with scenarios {
  tasks = """
    task a period=10ms run=1ms priority=3 reads=y,z,x writes=x
    task b period=10ms run=1ms priority=2 reads=x,z,y writes=y
    task d period=10ms run=1ms priority=1 reads=x,y,z writes=z
    budget c age=1s reaction=1s
    """
  (old_path, new_path, is_cut) = each(
    ("a -> b", "b", true),
    ("a -> b", "a", true),
    ("a -> b", "b -> a", true),
    ("a -> b", "b -> a -> b", false),
    ("a -> b", "d -> a -> d -> b -> a", false),
    ("a -> b -> d", "a -> d", false),
    ("a -> b -> a", "a", true),
    ("a -> b -> a", "a -> a", false),
    ("b", "a -> b -> d", false),
    ("b", "a -> d", true),
  )
  with_tool(() => {
    result = run_on("{tasks}\nchain c: {old_path}", "{tasks}\nchain c: {new_path}")
    expect result.stdout.contains("chain c: CUT SHORT\n") == is_cut
    expect result.exit_code == if is_cut { 1 } else { 0 }
  })
}

test "a chain's ends go by their names, and not by where they're listed" with scenarios {
  with_tool(() => {
    expect_line(
      run_on(drive, drive.lines().reversed().join("\n")),
      0,
      "chain drive: same worst case",
    )
    expect_line(run_on(drive, drive.replace("motor", "engine")), 1, "chain drive: CUT SHORT")
  })
}

test "a plan mends a cut chain's figures, but it's still troubled" with scenarios {
  old_text = "{three_tasks}chain drive: pedal -> torque -> motor"
  new_text = "{with_priorities(three_tasks, [3, 1, 2])}chain drive: torque -> motor"
  report = """
    Ran each task set for 90ms.
    old: load 30.0%, no deadline missed
    new: load 30.0%, no deadline missed

    chain drive: SLOWER
      old: pedal -> torque -> motor
      new: torque -> motor
            best age  worst age  worst reaction  overwritten unread
      old        3ms        3ms            13ms              0 of 9
      new       10ms       10ms            20ms              0 of 9
      plan       2ms        2ms            12ms              0 of 9

    Plan:
      1. Swap the priorities of torque (1) and motor (2).
      Still troubled: drive

    Troubled chains: drive

    """
  with_tool(() => {
    expect run_on(old_text, new_text, "--plan") == CommandResult { exit_code: 1, stdout: report }
  })
}
