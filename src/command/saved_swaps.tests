// Which swaps --save makes, and which it leaves out. saved_file.tests covers writing the file.
import server/scenarios { CommandResult, read_file, run_command }
import ../plain_report
import ../plain_rules { Run }
import ../samples
import ../sets {
  drive, drive_and_stop, motor_first, with_priorities, with_settings, with_spare_budget,
}
import ../task_file
import ./plans { spare_budget_report }
import ./tool { expect_line, run_on, with_tool }

// Three tasks that pass a value along, with a chain for each half of the way.
fn in_a_row(a: Int, b: Int, c: Int, deadline: Str = "10ms") -> Text {
  """
    task a period=10ms run=1ms priority={a} deadline={deadline} writes=x
    task b period=10ms run=1ms priority={b} reads=x writes=y
    task c period=10ms run=1ms priority={c} reads=y
    chain bc: b -> c
    chain ab: a -> b

    """
}

const with_a_bystander = """
  task a period=10ms run=1ms priority=3 writes=x
  task b period=10ms run=1ms priority=2 reads=x writes=y
  task c period=10ms run=1ms priority=1 reads=y
  task d period=10ms run=1ms priority=4
  chain ab: a -> b
  chain bc: b -> c
  """

test "a plan may be saved over the new file" with scenarios {
  saved = "Saved new: pedal 1 -> 3, motor 4 -> 1, radar 3 -> 4."
  report = spare_budget_report.replace("\nTroubled", "\n{saved}\n\nTroubled")
  rerun = """
    Ran each task set for 180ms.
    old: load 60.0%, no deadline missed
    new: load 60.0%, no deadline missed

    chain drive: faster
      pedal -> torque -> motor
           best age  worst age  worst reaction  overwritten unread
      old      36ms       36ms            56ms              0 of 9
      new       5ms        5ms            25ms              0 of 9
      Budget: age 7ms (2ms spare).

    chain stop: slower, within budget
      radar -> brake
           best age  worst age  worst reaction  overwritten unread
      old       7ms       17ms            27ms              0 of 9
      new      10ms       20ms            30ms              0 of 9
      Budget: age 20ms (0ms spare), reaction 35ms (5ms spare).

    Troubled chains: none

    """
  with_tool(() => {
    expect run_on(drive_and_stop, with_spare_budget, "--plan --save new")
      == CommandResult { exit_code: 1, stdout: report }
    expect run_command("old new --no-swaps") == CommandResult { exit_code: 0, stdout: rerun }
  })
}

test "a swap that two chains share is saved once, and changes are in the file's order"
    with scenarios {
  old_text = """
    task pedal period=10ms run=1ms priority=0 offset=5ms writes=position
    task motor period=10ms run=1ms priority=-1 offset=5ms reads=position
    task radar period=10ms run=1ms priority=40 writes=range
    task brake period=10ms run=1ms priority=35 reads=range writes=force
    task lamp period=10ms run=1ms priority=20 reads=force
    chain stop: radar -> brake
    chain drive: pedal -> motor
    chain warn: radar -> brake -> lamp

    """
  new_text = with_priorities(old_text, [-1, 0, 35, 40, 20])
  report = """
    Ran each task set for 100ms.
    old: load 50.0%, no deadline missed
    new: load 50.0%, no deadline missed

    chain stop: SLOWER
      radar -> brake
            best age  worst age  worst reaction  overwritten unread
      old        2ms        2ms            12ms             0 of 10
      new       10ms       10ms            20ms             0 of 10
      swap       2ms        2ms            12ms             0 of 10
      Swap the priorities of radar (35) and brake (40). The rerun adds no missed deadline.

    chain drive: SLOWER
      pedal -> motor
            best age  worst age  worst reaction  overwritten unread
      old        2ms        2ms            12ms             0 of 10
      new       10ms       10ms            20ms             0 of 10
      swap       2ms        2ms            12ms             0 of 10
      Swap the priorities of pedal (-1) and motor (0). The rerun adds no missed deadline.

    chain warn: SLOWER
      radar -> brake -> lamp
            best age  worst age  worst reaction  overwritten unread
      old        3ms        3ms            13ms             0 of 10
      new       12ms       12ms            22ms             0 of 10
      swap       3ms        3ms            13ms             0 of 10
      Swap the priorities of radar (35) and brake (40). The rerun adds no missed deadline.

    Saved tuned: pedal -1 -> 0, motor 0 -> -1, radar 35 -> 40, brake 40 -> 35.

    Troubled chains: stop, drive, warn

    """
  with_tool(() => {
    expect run_on(old_text, new_text, "--save tuned")
      == CommandResult { exit_code: 1, stdout: report }
    expect read_file("tuned") == old_text
  })
}

test "a job that was late already doesn't keep a swap from being saved" with scenarios {
  late = "{motor_first}\ntask log period=10ms run=2ms priority=0 deadline=1ms"
  with_tool(() => {
    result = run_on(drive, late, "--save tuned")
    expect_line(result, 1, "Saved tuned: pedal 9 -> 10, motor 10 -> 9.")
    expect result.stdout.contains("DEADLINES MISSED") and result.stderr == ""
  })
}

test "a swap is saved though a stalled chain's age grows, if it waits no longer" with scenarios {
  old_text = """
    task motor period=10ms run=2ms priority=1 reads=position
    task pedal period=10ms run=3ms priority=2 writes=position deadline=20ms
    task log period=1s run=6ms priority=9 offset=53ms
    chain act: motor
    chain drive: pedal -> motor

    """
  new_text = "{old_text}budget act reaction=12ms\n"
  report = """
    Ran each task set for 60ms.
    That may not cover the whole schedule, so a longer run (--for) could find worse.
    old: load 50.6%, DEADLINES MISSED: 1 by motor
    new: load 50.6%, DEADLINES MISSED: 1 by motor

    chain act: STALLED
      motor
            best age  worst age  worst reaction  overwritten unread
      old        2ms        2ms       over 17ms              0 of 5
      new        2ms        2ms       over 17ms              0 of 5
      swap       2ms        2ms            12ms              0 of 6
      old: no sample newer than the one at 43ms had come out when the run ended
      new: no sample newer than the one at 43ms had come out when the run ended
      Swap the priorities of motor (1) and pedal (2). The rerun adds no missed deadline.

    chain drive: STALLED
      pedal -> motor
            best age  worst age  worst reaction  overwritten unread
      old        5ms        5ms       over 20ms              0 of 6
      new        5ms        5ms       over 20ms              0 of 6
      swap      10ms       10ms            20ms              0 of 5
      old: no sample newer than the one at 40ms had come out when the run ended
      new: no sample newer than the one at 40ms had come out when the run ended
      Swap the priorities of motor (1) and pedal (2). The rerun adds no missed deadline.

    Saved tuned: motor 1 -> 2, pedal 2 -> 1.

    Troubled chains: act, drive

    """
  with_tool(() => {
    expect run_on(old_text, new_text, "--for 60ms --save tuned")
      == CommandResult { exit_code: 1, stdout: report }
    expect read_file("tuned") == with_priorities(new_text, [2, 1, 9])
  })
}

test "a swap may slow a chain that it says it slows, before that chain's own swap" with scenarios {
  new_text = with_priorities(with_a_bystander, [1, 4, 2, 3])
  report = """
    Ran each task set for 70ms.
    old: load 40.0%, no deadline missed
    new: load 40.0%, no deadline missed

    chain ab: SLOWER
      a -> b
            best age  worst age  worst reaction  overwritten unread
      old        2ms        2ms            12ms              0 of 7
      new        8ms        8ms            18ms              0 of 7
      swap       4ms        4ms            14ms              0 of 7
      Swap the priorities of a (1) and b (4). The rerun adds no missed deadline.
      But it slows bc: worst age 3ms -> 10ms, worst reaction 13ms -> 20ms.

    chain bc: SLOWER
      b -> c
            best age  worst age  worst reaction  overwritten unread
      old        2ms        2ms            12ms              0 of 7
      new        3ms        3ms            13ms              0 of 7
      swap       2ms        2ms            12ms              0 of 7
      Swap the priorities of c (2) and d (3). The rerun adds no missed deadline.

    Saved tuned: a 1 -> 4, b 4 -> 1, c 2 -> 3, d 3 -> 2.

    Troubled chains: ab, bc

    """
  with_tool(() => {
    expect run_on(with_a_bystander, new_text, "--save tuned")
      == CommandResult { exit_code: 1, stdout: report }
    expect read_file("tuned") == with_priorities(new_text, [4, 1, 3, 2])
  })
}

test "a swap that would slow a chain after that chain's own swap is left out" with scenarios {
  new_text = with_priorities(with_a_bystander, [3, 1, 4, 2])
  report = """
    Ran each task set for 70ms.
    old: load 40.0%, no deadline missed
    new: load 40.0%, no deadline missed

    chain ab: SLOWER
      a -> b
            best age  worst age  worst reaction  overwritten unread
      old        2ms        2ms            12ms              0 of 7
      new        3ms        3ms            13ms              0 of 7
      swap       2ms        2ms            12ms              0 of 7
      Swap the priorities of a (3) and d (2). The rerun adds no missed deadline.

    chain bc: SLOWER
      b -> c
            best age  worst age  worst reaction  overwritten unread
      old        2ms        2ms            12ms              0 of 7
      new        8ms        8ms            18ms              0 of 7
      swap       4ms        4ms            14ms              0 of 7
      Swap the priorities of b (1) and c (4). The rerun adds no missed deadline.
      But it slows ab: worst age 3ms -> 10ms, worst reaction 13ms -> 20ms.

    Left out the swap of b and c. Try --plan.
    Saved tuned: a 3 -> 2, d 2 -> 3.

    Troubled chains: ab, bc

    """
  with_tool(() => {
    expect run_on(with_a_bystander, new_text, "--save tuned")
      == CommandResult { exit_code: 1, stdout: report }
    expect read_file("tuned") == with_priorities(new_text, [2, 1, 4, 3])
  })
}

test "a swap that would undo an earlier one's gain is left out, though no job is late"
    with scenarios {
  // The swaps are of b and c, and then of a and c. Both would leave c to run before b again.
  with_tool(() => {
    result = run_on(in_a_row(2, 1, 3, "3ms"), in_a_row(3, 1, 2, "3ms"), "--save tuned")
    expect_line(result, 1, "Left out the swap of a and c. Try --plan.")
    expect result.stderr == "" and read_file("tuned") == in_a_row(3, 2, 1, "3ms")
  })
}

test "a swap that would make a job late after an earlier one is left out" with scenarios {
  report = """
    Ran each task set for 70ms.
    old: load 30.0%, no deadline missed
    new: load 30.0%, no deadline missed

    chain bc: SLOWER
      b -> c
            best age  worst age  worst reaction  overwritten unread
      old        9ms        9ms            19ms              0 of 7
      new       10ms       10ms            20ms              0 of 7
      swap       2ms        2ms            12ms              0 of 7
      Swap the priorities of b (1) and c (2). The rerun adds no missed deadline.

    chain ab: SLOWER
      a -> b
            best age  worst age  worst reaction  overwritten unread
      old        2ms        2ms            12ms              0 of 7
      new        3ms        3ms            13ms              0 of 7
      swap       2ms        2ms            12ms              0 of 7
      Swap the priorities of a (3) and c (2). The rerun adds no missed deadline.

    Left out the swap of a and c. Try --plan.
    Saved tuned: b 1 -> 2, c 2 -> 1.

    Troubled chains: bc, ab

    """
  rerun = """
    Ran each task set for 70ms.
    old: load 30.0%, no deadline missed
    new: load 30.0%, no deadline missed

    chain bc: faster
      b -> c
           best age  worst age  worst reaction  overwritten unread
      old      10ms       10ms            20ms              0 of 7
      new       2ms        2ms            12ms              0 of 7

    chain ab: faster
      a -> b
           best age  worst age  worst reaction  overwritten unread
      old       3ms        3ms            13ms              0 of 7
      new       2ms        2ms            12ms              0 of 7

    Troubled chains: none

    """
  with_tool(() => {
    expect run_on(in_a_row(2, 1, 3, "2ms"), in_a_row(3, 1, 2, "2ms"), "--save tuned")
      == CommandResult { exit_code: 1, stdout: report }
    expect run_command("new tuned --no-swaps") == CommandResult { exit_code: 0, stdout: rerun }
  })
}

test "a swap that would stop a chain after an earlier one is left out" with scenarios {
  old_text = """
    task a period=12ms run=3ms priority=0 deadline=39ms reads=z writes=x,y
    task b period=12ms run=2ms priority=5 offset=81ms reads=x writes=y
    task c period=13ms run=5ms priority=5 offset=11ms reads=y writes=z
    chain one: a
    chain loop: c -> a -> b -> c
    budget loop age=63ms
    """
  new_text = old_text.replace("priority=5 offset=81ms", "priority=4 offset=37ms")
  report = """
    Ran each task set for 757ms.
    old: load 80.1%, no deadline missed
    new: load 80.1%, no deadline missed

    chain one: SLOWER
      a
            best age  worst age  worst reaction  overwritten unread
      old        3ms        8ms            20ms             0 of 63
      new        3ms       10ms            22ms             0 of 63
      swap       3ms        3ms            15ms             0 of 63
      Swap the priorities of a (0) and c (5). The rerun adds no missed deadline.
      But it slows loop: worst age 31ms -> 36ms, worst reaction 174ms -> 49ms.

    chain loop: SLOWER
      c -> a -> b -> c
            best age  worst age  worst reaction  overwritten unread
      old       17ms       31ms           124ms            36 of 58
      new       31ms       31ms           174ms            46 of 58
      swap      18ms       31ms            70ms            16 of 58
      old: 4 samples overwritten in x, unread by b
      old: 32 samples overwritten in y, unread by c
      new: 1 sample overwritten in x, unread by b
      new: 45 samples overwritten in y, unread by c
      swap: 1 sample overwritten in x, unread by b
      swap: 15 samples overwritten in y, unread by c
      Budget: age 63ms (32ms spare).
      Swap the priorities of a (0) and b (4). The rerun adds no missed deadline.

    Left out the swap of a and b. Try --plan.
    Saved tuned: a 0 -> 5, c 5 -> 0.

    Troubled chains: one, loop

    """
  with_tool(() => {
    expect run_on(old_text, new_text, "--save tuned")
      == CommandResult { exit_code: 1, stdout: report }
  })
}

test "saving goes on after a swap is left out" with scenarios {
  later = with_settings(drive, "pedal offset=5ms; motor offset=5ms")
  old_text = in_a_row(2, 1, 3) + with_priorities(later, [21, 20])
  new_text = in_a_row(3, 1, 2) + with_priorities(later, [20, 21])
  report = """
    Ran each task set for 80ms.
    old: load 50.0%, no deadline missed
    new: load 50.0%, no deadline missed

    chain bc: SLOWER
      b -> c
            best age  worst age  worst reaction  overwritten unread
      old        9ms        9ms            19ms              0 of 8
      new       10ms       10ms            20ms              0 of 8
      swap       2ms        2ms            12ms              0 of 8
      Swap the priorities of b (1) and c (2). The rerun adds no missed deadline.

    chain ab: SLOWER
      a -> b
            best age  worst age  worst reaction  overwritten unread
      old        2ms        2ms            12ms              0 of 8
      new        3ms        3ms            13ms              0 of 8
      swap       2ms        2ms            12ms              0 of 8
      Swap the priorities of a (3) and c (2). The rerun adds no missed deadline.

    chain drive: SLOWER
      pedal -> motor
            best age  worst age  worst reaction  overwritten unread
      old        2ms        2ms            12ms              0 of 8
      new       10ms       10ms            20ms              0 of 8
      swap       2ms        2ms            12ms              0 of 8
      Swap the priorities of pedal (20) and motor (21). The rerun adds no missed deadline.

    Left out the swap of a and c. Try --plan.
    Saved tuned: b 1 -> 2, c 2 -> 1, pedal 20 -> 21, motor 21 -> 20.

    Troubled chains: bc, ab, drive

    """
  with_tool(() => {
    expect run_on(old_text, new_text, "--save tuned")
      == CommandResult { exit_code: 1, stdout: report }
  })
}

test "if the save fails, no swap is said to be left out" with scenarios {
  with_tool(() => {
    unsaved = run_on(in_a_row(2, 1, 3, "2ms"), in_a_row(3, 1, 2, "2ms"))
    failed = run_command("old new --save old/tuned")
    expect failed.exit_code == 3 and failed.stdout == unsaved.stdout
  })
}

test "--save writes the plain model's set, and adds just its lines to the report" (
  seed: u64,
  update: u64,
) with scenarios {
  set = each(samples.random_set(seed), samples.roomy_set(seed), samples.contested_set(seed))
  (old_set, new_set) = samples.budgeted_update(set, update)
  (old_run, new_run) = (Run(old_set, 100), Run(new_set, 100))
  (option, (tuned, left_out)) = each(
    ("", plain_rules.with_saved_swaps(old_run, new_run)),
    ("--plan", (plain_rules.plan(old_run, new_run).1.set, List<(Int, Int)>())),
  )
  lines = plain_report.saved_lines("./new", new_set.tasks, tuned.tasks, left_out)
  with_tool(() => {
    new_text = samples.untidy_text(new_set, seed)
    unsaved = run_on(samples.file_text(old_set), new_text, "--for 100us {option}")
    expect read_file("new") == new_text

    stdout = unsaved.stdout.replace("\nTroubled chains: ", "\n{lines}\n\nTroubled chains: ")
    expect run_command("old new --for 100us {option} --save ./new")
      == CommandResult { ..unsaved, stdout }
    expect read_file("new") == samples.untidy_text(new_set, seed, now: tuned)
  })
}

test "in a saved file, no job is newly late, and no chain is stopped or slower unannounced" (
  seed: u64,
  update: u64,
) with scenarios {
  set = each(samples.contested_set(seed), samples.roomy_set(seed))
  (old_set, new_set) = samples.budgeted_update(set, update)
  option = each("", "--plan")
  with_tool(() => {
    (old_text, new_text) = (samples.file_text(old_set), samples.file_text(new_set))
    report = run_on(old_text, new_text, "--for 100us {option} --save tuned").stdout
    given = Run(new_set, 100)
    saved = Run(task_file.parse(read_file("tuned") else panic("it was saved")), 100)
    expect saved.misses.all(job => given.misses.has(job))
    expect not plain_rules.stops_a_chain(given, saved)
    for position, chain in new_set.chains {
      if plain_rules.is_slower(given.latencies[position], saved.latencies[position]) {
        expect report.contains("  But it slows {chain.name}: ")
          or plain_report.plan_rows_in(report) == plain_report.plan_rows(saved)
      }
    }
  })
}
