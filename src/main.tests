// These tests run the real main on a simulated machine.
import file_details
import io
import sim
import server/scenarios { CommandResult, main_host, read_file, run_command, write_file }
import ./plain_report
import ./plain_rules { Run }
import ./samples
import ./sets { drive, drive_and_stop, with_priorities, with_settings, with_spare_budget }
import ./task_file
import ./command/plans { spare_budget_report }
import ./command/tool { expect_line, refusal, run_on, with_tool }

test "bad input is refused with 2" with scenarios {
  with_tool(() => {
    expect run_on(drive, "{drive}chain other: z") == refusal("new:4: there is no task named z")
    expect run_on("", drive) == refusal("old: there are no chains")
    expect run_command("absent new") == refusal("absent: no such file or folder")
    expect run_on(drive, drive, "--for 0ms")
      == refusal("--for has to be a time from 1us to 1e9s, such as 500ms")
    expect run_on(drive, drive.replace("10ms", "1e9s"))
      == refusal("these tasks need a run of over 1e9s, so choose a length with --for")
    expect run_command("old").exit_code == 2
  })
}

test "a comment that ends with a lone CR doesn't hide the next line" with scenarios {
  new_text = "task pedal period=10ms run=1ms priority=2 writes=p\r\n"
    + "# added by the update\r"
    + "task logger period=10ms run=5ms priority=1\n"
    + "task motor period=10ms run=1ms priority=0 reads=p\n"
    + "chain drive: pedal -> motor\n"
  report = """
    Ran each task set for 70ms.
    old: load 20.0%, no deadline missed
    new: load 70.0%, no deadline missed

    chain drive: SLOWER
      pedal -> motor
            best age  worst age  worst reaction  overwritten unread
      old        2ms        2ms            12ms              0 of 7
      new        7ms        7ms            17ms              0 of 7
      swap       2ms        2ms            12ms              0 of 7
      Swap the priorities of pedal (2) and logger (1). The rerun adds no missed deadline.

    Troubled chains: drive

    """
  with_tool(() => {
    expect run_on(drive, new_text) == CommandResult { exit_code: 1, stdout: report }
  })
}

test "--help covers budgets, plans and saving" with scenarios {
  with_tool(() => {
    help = run_command("--help").stdout
    expect help.contains("budget drive age=10ms reaction=25ms") and help.contains("--plan")
    expect help.contains("--save FILE")
  })
}

const motor_first = [
  "# The motor now goes first.",
  "task pedal  period=10ms run=1ms priority=9  writes=position  # was priority=10",
  "task motor  period=10ms run=1ms reads=position priority=10#was priority=9",
  "",
  "chain drive: pedal -> motor",
].join("\r\n")

fn with_the_swap(text: Str) -> Text {
  text.replace("ms priority=9", "ms priority=10").replace("priority=10#", "priority=9#")
}

const motor_first_tuned = with_the_swap(motor_first)

const motor_first_report = """
  Ran each task set for 70ms.
  old: load 20.0%, no deadline missed
  new: load 20.0%, no deadline missed

  chain drive: SLOWER
    pedal -> motor
          best age  worst age  worst reaction  overwritten unread
    old        2ms        2ms            12ms              0 of 7
    new       10ms       10ms            20ms              0 of 7
    swap       2ms        2ms            12ms              0 of 7
    Swap the priorities of pedal (9) and motor (10). The rerun adds no missed deadline.

  Saved tuned: pedal 9 -> 10, motor 10 -> 9.

  Troubled chains: drive

  """

test "--save changes two priorities, and keeps comments, spacing and line endings" with scenarios {
  rerun = """
    Ran each task set for 70ms.
    old: load 20.0%, no deadline missed
    new: load 20.0%, no deadline missed

    chain drive: same worst case
      pedal -> motor
           best age  worst age  worst reaction  overwritten unread
      old       2ms        2ms            12ms              0 of 7
      new       2ms        2ms            12ms              0 of 7

    Troubled chains: none

    """
  with_tool(() => {
    expect run_on(drive, motor_first, "--save tuned")
      == CommandResult { exit_code: 1, stdout: motor_first_report }
    expect read_file("tuned") == motor_first_tuned
    expect read_file("old") == drive and read_file("new") == motor_first
    expect run_command("old tuned --no-swaps") == CommandResult { exit_code: 0, stdout: rerun }
  })
}

test "a plan may be saved over the new file" with scenarios {
  saved = "Saved new: pedal 1 -> 3, motor 4 -> 1, radar 3 -> 4."
  report = spare_budget_report.replace("\nTroubled", "\n{saved}\n\nTroubled")
  rerun = """
    Ran each task set for 180ms.
    old: load 60.0%, no deadline missed
    new: load 60.0%, no deadline missed

    chain drive: faster
      pedal -> torque -> motor
           best age  worst age  worst reaction  overwritten unread
      old      36ms       36ms            56ms              0 of 9
      new       5ms        5ms            25ms              0 of 9
      Budget: age 7ms (2ms spare).

    chain stop: slower, within budget
      radar -> brake
           best age  worst age  worst reaction  overwritten unread
      old       7ms       17ms            27ms              0 of 9
      new      10ms       20ms            30ms              0 of 9
      Budget: age 20ms (0ms spare), reaction 35ms (5ms spare).

    Troubled chains: none

    """
  with_tool(() => {
    expect run_on(drive_and_stop, with_spare_budget, "--plan --save new")
      == CommandResult { exit_code: 1, stdout: report }
    expect run_command("old new --no-swaps") == CommandResult { exit_code: 0, stdout: rerun }
  })
}

test "a swap that two chains share is saved once, and changes are in the file's order"
    with scenarios {
  old_text = """
    task pedal period=10ms run=1ms priority=0 offset=5ms writes=position
    task motor period=10ms run=1ms priority=-1 offset=5ms reads=position
    task radar period=10ms run=1ms priority=40 writes=range
    task brake period=10ms run=1ms priority=35 reads=range writes=force
    task lamp period=10ms run=1ms priority=20 reads=force
    chain stop: radar -> brake
    chain drive: pedal -> motor
    chain warn: radar -> brake -> lamp

    """
  new_text = with_priorities(old_text, [-1, 0, 35, 40, 20])
  report = """
    Ran each task set for 100ms.
    old: load 50.0%, no deadline missed
    new: load 50.0%, no deadline missed

    chain stop: SLOWER
      radar -> brake
            best age  worst age  worst reaction  overwritten unread
      old        2ms        2ms            12ms             0 of 10
      new       10ms       10ms            20ms             0 of 10
      swap       2ms        2ms            12ms             0 of 10
      Swap the priorities of radar (35) and brake (40). The rerun adds no missed deadline.

    chain drive: SLOWER
      pedal -> motor
            best age  worst age  worst reaction  overwritten unread
      old        2ms        2ms            12ms             0 of 10
      new       10ms       10ms            20ms             0 of 10
      swap       2ms        2ms            12ms             0 of 10
      Swap the priorities of pedal (-1) and motor (0). The rerun adds no missed deadline.

    chain warn: SLOWER
      radar -> brake -> lamp
            best age  worst age  worst reaction  overwritten unread
      old        3ms        3ms            13ms             0 of 10
      new       12ms       12ms            22ms             0 of 10
      swap       3ms        3ms            13ms             0 of 10
      Swap the priorities of radar (35) and brake (40). The rerun adds no missed deadline.

    Saved tuned: pedal -1 -> 0, motor 0 -> -1, radar 35 -> 40, brake 40 -> 35.

    Troubled chains: stop, drive, warn

    """
  with_tool(() => {
    expect run_on(old_text, new_text, "--save tuned")
      == CommandResult { exit_code: 1, stdout: report }
    expect read_file("tuned") == old_text
  })
}

test "with no changes, an exact copy replaces the file" with scenarios {
  report = """
    Ran each task set for 70ms.
    old: load 20.0%, no deadline missed
    new: load 20.0%, no deadline missed

    chain drive: same worst case
      pedal -> motor
           best age  worst age  worst reaction  overwritten unread
      old       2ms        2ms            12ms              0 of 7
      new       2ms        2ms            12ms              0 of 7

    Saved copy: no changes.

    Troubled chains: none

    """
  with_tool(() => {
    write_file("copy", "something else\n")
    expect run_on(drive, drive, "--save copy") == CommandResult { exit_code: 0, stdout: report }
    expect read_file("copy") == drive
  })
}

test "--save is refused with --no-swaps" with scenarios {
  with_tool(() => {
    result = run_on(drive, motor_first, "--save tuned --no-swaps")
    expect result.exit_code == 2 and result.stdout == ""
    expect result.stderr.contains("--save can't be used with --no-swaps")
    expect read_file("tuned") is none
  })
}

test "if the file can't be saved, the report has no Saved line, and the exit code is 3"
    with scenarios {
  with_tool(() => {
    expect run_on(drive, motor_first, "--save old/tuned") == CommandResult {
      exit_code: 3,
      stdout: motor_first_report.replace("Saved tuned: pedal 9 -> 10, motor 10 -> 9.\n\n", ""),
      stderr: "how-old: couldn't save old/tuned: it isn't a folder\n",
    }
  })
}

// Three tasks that pass a value along, with a chain for each half of the way.
fn in_a_row(a: Int, b: Int, c: Int, deadline: Str = "10ms") -> Text {
  """
    task a period=10ms run=1ms priority={a} deadline={deadline} writes=x
    task b period=10ms run=1ms priority={b} reads=x writes=y
    task c period=10ms run=1ms priority={c} reads=y
    chain bc: b -> c
    chain ab: a -> b

    """
}

test "a swap that would undo an earlier one's gain is left out, though no job is late"
    with scenarios {
  // The swaps are of b and c, and then of a and c. Both would leave c to run before b again.
  with_tool(() => {
    result = run_on(in_a_row(2, 1, 3, "3ms"), in_a_row(3, 1, 2, "3ms"), "--save tuned")
    expect_line(result, 1, "Left out the swap of a and c. Try --plan.")
    expect result.stderr == "" and read_file("tuned") == in_a_row(3, 2, 1, "3ms")
  })
}

test "a swap that would make a job late after an earlier one is left out" with scenarios {
  report = """
    Ran each task set for 70ms.
    old: load 30.0%, no deadline missed
    new: load 30.0%, no deadline missed

    chain bc: SLOWER
      b -> c
            best age  worst age  worst reaction  overwritten unread
      old        9ms        9ms            19ms              0 of 7
      new       10ms       10ms            20ms              0 of 7
      swap       2ms        2ms            12ms              0 of 7
      Swap the priorities of b (1) and c (2). The rerun adds no missed deadline.

    chain ab: SLOWER
      a -> b
            best age  worst age  worst reaction  overwritten unread
      old        2ms        2ms            12ms              0 of 7
      new        3ms        3ms            13ms              0 of 7
      swap       2ms        2ms            12ms              0 of 7
      Swap the priorities of a (3) and c (2). The rerun adds no missed deadline.

    Left out the swap of a and c. Try --plan.
    Saved tuned: b 1 -> 2, c 2 -> 1.

    Troubled chains: bc, ab

    """
  rerun = """
    Ran each task set for 70ms.
    old: load 30.0%, no deadline missed
    new: load 30.0%, no deadline missed

    chain bc: faster
      b -> c
           best age  worst age  worst reaction  overwritten unread
      old      10ms       10ms            20ms              0 of 7
      new       2ms        2ms            12ms              0 of 7

    chain ab: faster
      a -> b
           best age  worst age  worst reaction  overwritten unread
      old       3ms        3ms            13ms              0 of 7
      new       2ms        2ms            12ms              0 of 7

    Troubled chains: none

    """
  with_tool(() => {
    expect run_on(in_a_row(2, 1, 3, "2ms"), in_a_row(3, 1, 2, "2ms"), "--save tuned")
      == CommandResult { exit_code: 1, stdout: report }
    expect run_command("new tuned --no-swaps") == CommandResult { exit_code: 0, stdout: rerun }
  })
}

test "a swap that would stop a chain after an earlier one is left out" with scenarios {
  old_text = """
    task a period=12ms run=3ms priority=0 deadline=39ms reads=z writes=x,y
    task b period=12ms run=2ms priority=5 offset=81ms reads=x writes=y
    task c period=13ms run=5ms priority=5 offset=11ms reads=y writes=z
    chain one: a
    chain loop: c -> a -> b -> c
    budget loop age=63ms
    """
  new_text = old_text.replace("priority=5 offset=81ms", "priority=4 offset=37ms")
  report = """
    Ran each task set for 757ms.
    old: load 80.1%, no deadline missed
    new: load 80.1%, no deadline missed

    chain one: SLOWER
      a
            best age  worst age  worst reaction  overwritten unread
      old        3ms        8ms            20ms             0 of 63
      new        3ms       10ms            22ms             0 of 63
      swap       3ms        3ms            15ms             0 of 63
      Swap the priorities of a (0) and c (5). The rerun adds no missed deadline.
      But it slows loop: worst age 31ms -> 36ms, worst reaction 174ms -> 49ms.

    chain loop: SLOWER
      c -> a -> b -> c
            best age  worst age  worst reaction  overwritten unread
      old       17ms       31ms           124ms            36 of 58
      new       31ms       31ms           174ms            46 of 58
      swap      18ms       31ms            70ms            16 of 58
      old: 4 samples overwritten in x, unread by b
      old: 32 samples overwritten in y, unread by c
      new: 1 sample overwritten in x, unread by b
      new: 45 samples overwritten in y, unread by c
      swap: 1 sample overwritten in x, unread by b
      swap: 15 samples overwritten in y, unread by c
      Budget: age 63ms (32ms spare).
      Swap the priorities of a (0) and b (4). The rerun adds no missed deadline.

    Left out the swap of a and b. Try --plan.
    Saved tuned: a 0 -> 5, c 5 -> 0.

    Troubled chains: one, loop

    """
  with_tool(() => {
    expect run_on(old_text, new_text, "--save tuned")
      == CommandResult { exit_code: 1, stdout: report }
  })
}

test "saving goes on after a swap is left out" with scenarios {
  later = with_settings(drive, "pedal offset=5ms; motor offset=5ms")
  old_text = in_a_row(2, 1, 3) + with_priorities(later, [21, 20])
  new_text = in_a_row(3, 1, 2) + with_priorities(later, [20, 21])
  report = """
    Ran each task set for 80ms.
    old: load 50.0%, no deadline missed
    new: load 50.0%, no deadline missed

    chain bc: SLOWER
      b -> c
            best age  worst age  worst reaction  overwritten unread
      old        9ms        9ms            19ms              0 of 8
      new       10ms       10ms            20ms              0 of 8
      swap       2ms        2ms            12ms              0 of 8
      Swap the priorities of b (1) and c (2). The rerun adds no missed deadline.

    chain ab: SLOWER
      a -> b
            best age  worst age  worst reaction  overwritten unread
      old        2ms        2ms            12ms              0 of 8
      new        3ms        3ms            13ms              0 of 8
      swap       2ms        2ms            12ms              0 of 8
      Swap the priorities of a (3) and c (2). The rerun adds no missed deadline.

    chain drive: SLOWER
      pedal -> motor
            best age  worst age  worst reaction  overwritten unread
      old        2ms        2ms            12ms              0 of 8
      new       10ms       10ms            20ms              0 of 8
      swap       2ms        2ms            12ms              0 of 8
      Swap the priorities of pedal (20) and motor (21). The rerun adds no missed deadline.

    Left out the swap of a and c. Try --plan.
    Saved tuned: b 1 -> 2, c 2 -> 1, pedal 20 -> 21, motor 21 -> 20.

    Troubled chains: bc, ab, drive

    """
  with_tool(() => {
    expect run_on(old_text, new_text, "--save tuned")
      == CommandResult { exit_code: 1, stdout: report }
  })
}

test "if the save fails, no swap is said to be left out" with scenarios {
  with_tool(() => {
    unsaved = run_on(in_a_row(2, 1, 3, "2ms"), in_a_row(3, 1, 2, "2ms"))
    failed = run_command("old new --save old/tuned")
    expect failed.exit_code == 3 and failed.stdout == unsaved.stdout
  })
}

test "a job that was late already doesn't keep a swap from being saved" with scenarios {
  late = "{motor_first}\ntask log period=10ms run=2ms priority=0 deadline=1ms"
  with_tool(() => {
    result = run_on(drive, late, "--save tuned")
    expect_line(result, 1, "Saved tuned: pedal 9 -> 10, motor 10 -> 9.")
    expect result.stdout.contains("DEADLINES MISSED") and result.stderr == ""
  })
}

test "--save writes the plain model's set, and adds just its lines to the report" (
  seed: u64,
  update: u64,
) with scenarios {
  set = each(samples.random_set(seed), samples.roomy_set(seed), samples.contested_set(seed))
  (old_set, new_set) = samples.budgeted_update(set, update)
  (old_run, new_run) = (Run(old_set, 100), Run(new_set, 100))
  (option, (tuned, left_out)) = each(
    ("", plain_rules.with_saved_swaps(old_run, new_run)),
    ("--plan", (plain_rules.plan(old_run, new_run).1.set, List<(Int, Int)>())),
  )
  lines = plain_report.saved_lines("./new", new_set.tasks, tuned.tasks, left_out)
  with_tool(() => {
    new_text = samples.untidy_text(new_set, seed)
    unsaved = run_on(samples.file_text(old_set), new_text, "--for 100us {option}")
    expect read_file("new") == new_text

    stdout = unsaved.stdout.replace("\nTroubled chains: ", "\n{lines}\n\nTroubled chains: ")
    expect run_command("old new --for 100us {option} --save ./new")
      == CommandResult { ..unsaved, stdout }
    expect read_file("new") == samples.untidy_text(new_set, seed, now: tuned)
  })
}

test "in a saved file, no job is newly late, and no chain is stopped or slower unannounced" (
  seed: u64,
  update: u64,
) with scenarios {
  set = each(samples.contested_set(seed), samples.roomy_set(seed))
  (old_set, new_set) = samples.budgeted_update(set, update)
  option = each("", "--plan")
  with_tool(() => {
    (old_text, new_text) = (samples.file_text(old_set), samples.file_text(new_set))
    report = run_on(old_text, new_text, "--for 100us {option} --save tuned").stdout
    given = Run(new_set, 100)
    saved = Run(task_file.parse(read_file("tuned") else panic("it was saved")), 100)
    expect saved.misses.all(job => given.misses.has(job))
    expect not plain_rules.stops_a_chain(given, saved)
    for position, chain in new_set.chains {
      if plain_rules.is_slower(given.latencies[position], saved.latencies[position]) {
        expect report.contains("  But it slows {chain.name}: ")
          or plain_report.plan_rows_in(report) == plain_report.plan_rows(saved)
      }
    }
  })
}

fn file_names() -> List<Text> { main_host().edit_disk(disk => disk.files.keys().sorted()) }

test "no file is written without --save, or by a run that exits with 2" with scenarios {
  (new_text, options, exit_code) = each(
    (motor_first[..], "", 1),
    (motor_first[..], "--plan", 1),
    (motor_first[..], "--save old --no-swaps", 2),
    (motor_first[..], "--save tuned --for 0ms", 2),
    ("chain drive: pedal", "--save old", 2),
  )
  with_tool(() => {
    expect run_on(drive, new_text, options).exit_code == exit_code
    expect file_names() == ["new", "old"]
    expect read_file("old") == drive and read_file("new") == new_text
  })
}

test "a full disk leaves the file as it was, and exits with 3 even if all is well" with scenarios {
  new_text = each(motor_first, drive)
  with_tool(() => {
    unsaved = run_on(drive, new_text)
    main_host().edit_disk(disk => disk.free_bytes = 10)
    expect run_command("old new --save new") == CommandResult {
      exit_code: 3,
      stdout: unsaved.stdout,
      stderr: "how-old: couldn't save new: the disk is full\n",
    }

    expect read_file("new") == new_text and file_names() == ["new", "old"]
  })
}

test "a kill, a power loss or a failing disk never leaves the file half written" with scenarios {
  file = each("new", "tuned")
  with_tool(() => {
    // With the second old set, the exit code is 0, and the check then requires the save to last.
    write_file("old", each(drive, motor_first))
    write_file("new", motor_first)
    scenarios.check_all_or_nothing("old new --save {file}")
  })
}

test "two runs may save the same file at once" with scenarios {
  with_tool(() => {
    write_file("old", drive)
    write_file("new", motor_first)
    scenarios.check_concurrent("old new --save tuned", "old old --save tuned")
  })
}

const with_a_budget = "{motor_first}\nbudget drive age=5ms"

test "an edit that's made to the new file during the run isn't saved over" with scenarios {
  with_tool(() => {
    unsaved = run_on(drive, motor_first)

    // By the fifth operation, both files have been read and nothing has been saved.
    (result, _) = sim.pause_at_file_operation(
      5,
      1m,
      () => run_command("old new --save new"),
      _ => write_file("new", with_a_budget),
    )
    expect result == CommandResult {
      exit_code: 3,
      stdout: unsaved.stdout,
      stderr: "how-old: couldn't save new: it changed during the run\n",
    }

    expect read_file("new") == with_a_budget and file_names() == ["new", "old"]
  })
}

// What someone may do to a file during a run, with what it then holds.
table Edit | leaves: Text? {
  rewrite  | with_a_budget
  replace  | with_a_budget
  retype   | motor_first.replace("run=1ms", "run=2ms")
  remove   | none
}

fn Edit.make(self, path: Path) {
  match (self, @leaves) {
    (_, none) => io.remove(path)
    (:replace, some(text)) => {
      io.save("draft", text)
      io.rename("draft", path)
    }
    (_, some(text)) => io.open_to_write(path).write_at(0, text)
  }
}

test "an edit to the new file is lost only in the instant before it's replaced" with scenarios {
  (new_file, file, edited) = each(
    ("new", "new", "new"),
    ("new", "./new", "new"),
    ("new", "link", "new"),
    ("link", "new", "new"),
    ("link", "link", "link"),
  )
  change = each(Edit.all)
  with_tool(() => {
    var losses = 0
    for operation in 1..100 {
      for name in ["new", "link"] { io.remove("./{name}") }
      write_file("old", drive)
      write_file("new", motor_first)
      file_details.make_symlink("new", "link")
      (result, pause) = sim.pause_at_file_operation(
        operation,
        1m,
        () => run_command("old {new_file} --save {file}"),
        _ => {
          is_written =
            main_host().edit_disk(disk => disk.files.values().has(copy motor_first_tuned.bytes))
          change.make("./{edited}")
          is_written
        },
      )
      is_copy_written = pause else return

      held: Text? = if io.exists("./{edited}") { io.read_text("./{edited}") } else { none }
      if held == motor_first_tuned {
        // The standard library takes five operations from its last comparison to its rename.
        losses += 1
        expect is_copy_written and losses <= 5
      } else if held != change.leaves {
        // The edit came before the file was read.
        expect result.exit_code == 1 and held == change.leaves.map(text => with_the_swap(text))
      } else if result.exit_code == 3 {
        expect result.stderr == "how-old: couldn't save {file}: it changed during the run\n"
      }
    }

    panic("a run has fewer operations than that")
  })
}

test "an edit to the new file doesn't keep another file from being saved" with scenarios {
  change = each(Edit.all)
  with_tool(() => {
    write_file("old", drive)
    write_file("new", motor_first)
    write_file("tuned", "something else")
    (result, _) = sim.pause_at_file_operation(
      5,
      1m,
      () => run_command("old new --save tuned"),
      _ => change.make("new"),
    )
    expect result == CommandResult { exit_code: 1, stdout: motor_first_report }
    expect read_file("tuned") == motor_first_tuned and read_file("new") == change.leaves
  })
}
