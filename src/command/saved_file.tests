// Writing the file that --save names, whatever goes wrong or changes meanwhile.
import file_details
import io
import sim
import server/scenarios { CommandResult, main_host, read_file, run_command, write_file }
import ../sets { drive, motor_first }
import ./tool { run_on, with_tool }

fn with_the_swap(text: Str) -> Text {
  text.replace("ms priority=9", "ms priority=10").replace("priority=10#", "priority=9#")
}

const motor_first_tuned = with_the_swap(motor_first)

const motor_first_report = """
  Ran each task set for 70ms.
  old: load 20.0%, no deadline missed
  new: load 20.0%, no deadline missed

  chain drive: SLOWER
    pedal -> motor
          best age  worst age  worst reaction  overwritten unread
    old        2ms        2ms            12ms              0 of 7
    new       10ms       10ms            20ms              0 of 7
    swap       2ms        2ms            12ms              0 of 7
    Swap the priorities of pedal (9) and motor (10). The rerun adds no missed deadline.

  Saved tuned: pedal 9 -> 10, motor 10 -> 9.

  Troubled chains: drive

  """

const with_a_budget = "{motor_first}\nbudget drive age=5ms"

// What someone may do to a file during a run, with what it then holds.
table Edit | leaves: Text? {
  rewrite  | with_a_budget
  replace  | with_a_budget
  retype   | motor_first.replace("run=1ms", "run=2ms")
  remove   | none
}

fn Edit.make(self, path: Path) {
  match (self, @leaves) {
    (_, none) => io.remove(path)
    (:replace, some(text)) => {
      io.save("draft", text)
      io.rename("draft", path)
    }
    (_, some(text)) => io.open_to_write(path).write_at(0, text)
  }
}

fn file_names() -> List<Text> { main_host().edit_disk(disk => disk.files.keys().sorted()) }

test "--save changes two priorities, and keeps comments, spacing and line endings" with scenarios {
  rerun = """
    Ran each task set for 70ms.
    old: load 20.0%, no deadline missed
    new: load 20.0%, no deadline missed

    chain drive: same worst case
      pedal -> motor
           best age  worst age  worst reaction  overwritten unread
      old       2ms        2ms            12ms              0 of 7
      new       2ms        2ms            12ms              0 of 7

    Troubled chains: none

    """
  with_tool(() => {
    expect run_on(drive, motor_first, "--save tuned")
      == CommandResult { exit_code: 1, stdout: motor_first_report }
    expect read_file("tuned") == motor_first_tuned
    expect read_file("old") == drive and read_file("new") == motor_first
    expect run_command("old tuned --no-swaps") == CommandResult { exit_code: 0, stdout: rerun }
  })
}

test "with no changes, an exact copy replaces the file" with scenarios {
  report = """
    Ran each task set for 70ms.
    old: load 20.0%, no deadline missed
    new: load 20.0%, no deadline missed

    chain drive: same worst case
      pedal -> motor
           best age  worst age  worst reaction  overwritten unread
      old       2ms        2ms            12ms              0 of 7
      new       2ms        2ms            12ms              0 of 7

    Saved copy: no changes.

    Troubled chains: none

    """
  with_tool(() => {
    write_file("copy", "something else\n")
    expect run_on(drive, drive, "--save copy") == CommandResult { exit_code: 0, stdout: report }
    expect read_file("copy") == drive
  })
}

test "--save is refused with --no-swaps" with scenarios {
  with_tool(() => {
    result = run_on(drive, motor_first, "--save tuned --no-swaps")
    expect result.exit_code == 2 and result.stdout == ""
    expect result.stderr.contains("--save can't be used with --no-swaps")
    expect read_file("tuned") is none
  })
}

test "no file is written without --save, or by a run that exits with 2" with scenarios {
  (new_text, options, exit_code) = each(
    (motor_first[..], "", 1),
    (motor_first[..], "--plan", 1),
    (motor_first[..], "--save old --no-swaps", 2),
    (motor_first[..], "--save tuned --for 0ms", 2),
    ("chain drive: pedal", "--save old", 2),
  )
  with_tool(() => {
    expect run_on(drive, new_text, options).exit_code == exit_code
    expect file_names() == ["new", "old"]
    expect read_file("old") == drive and read_file("new") == new_text
  })
}

test "if the file can't be saved, the report has no Saved line, and the exit code is 3"
    with scenarios {
  with_tool(() => {
    expect run_on(drive, motor_first, "--save old/tuned") == CommandResult {
      exit_code: 3,
      stdout: motor_first_report.replace("Saved tuned: pedal 9 -> 10, motor 10 -> 9.\n\n", ""),
      stderr: "how-old: couldn't save old/tuned: it isn't a folder\n",
    }
  })
}

test "a full disk leaves the file as it was, and exits with 3 even if all is well" with scenarios {
  new_text = each(motor_first, drive)
  with_tool(() => {
    unsaved = run_on(drive, new_text)
    main_host().edit_disk(disk => disk.free_bytes = 10)
    expect run_command("old new --save new") == CommandResult {
      exit_code: 3,
      stdout: unsaved.stdout,
      stderr: "how-old: couldn't save new: the disk is full\n",
    }

    expect read_file("new") == new_text and file_names() == ["new", "old"]
  })
}

test "a kill, a power loss or a failing disk never leaves the file half written" with scenarios {
  file = each("new", "tuned")
  with_tool(() => {
    // With the second old set, the exit code is 0, and the check then requires the save to last.
    write_file("old", each(drive, motor_first))
    write_file("new", motor_first)
    scenarios.check_all_or_nothing("old new --save {file}")
  })
}

test "two runs may save the same file at once" with scenarios {
  with_tool(() => {
    write_file("old", drive)
    write_file("new", motor_first)
    scenarios.check_concurrent("old new --save tuned", "old old --save tuned")
  })
}

test "an edit that's made to the new file during the run isn't saved over" with scenarios {
  with_tool(() => {
    unsaved = run_on(drive, motor_first)

    // By the fifth operation, both files have been read and nothing has been saved.
    (result, _) = sim.pause_at_file_operation(
      5,
      1m,
      () => run_command("old new --save new"),
      _ => write_file("new", with_a_budget),
    )
    expect result == CommandResult {
      exit_code: 3,
      stdout: unsaved.stdout,
      stderr: "how-old: couldn't save new: it changed during the run\n",
    }

    expect read_file("new") == with_a_budget and file_names() == ["new", "old"]
  })
}

test "an edit to the new file is lost only in the instant before it's replaced" with scenarios {
  (new_file, file, edited) = each(
    ("new", "new", "new"),
    ("new", "./new", "new"),
    ("new", "link", "new"),
    ("link", "new", "new"),
    ("link", "link", "link"),
  )
  change = each(Edit.all)
  with_tool(() => {
    var losses = 0
    for operation in 1..100 {
      for name in ["new", "link"] { io.remove("./{name}") }
      write_file("old", drive)
      write_file("new", motor_first)
      file_details.make_symlink("new", "link")
      (result, pause) = sim.pause_at_file_operation(
        operation,
        1m,
        () => run_command("old {new_file} --save {file}"),
        _ => {
          is_written =
            main_host().edit_disk(disk => disk.files.values().has(copy motor_first_tuned.bytes))
          change.make("./{edited}")
          is_written
        },
      )
      is_copy_written = pause else return

      held: Text? = if io.exists("./{edited}") { io.read_text("./{edited}") } else { none }
      if held == motor_first_tuned {
        // The standard library takes five operations from its last comparison to its rename.
        losses += 1
        expect is_copy_written and losses <= 5
      } else if held != change.leaves {
        // The edit came before the file was read.
        expect result.exit_code == 1 and held == change.leaves.map(text => with_the_swap(text))
      } else if result.exit_code == 3 {
        expect result.stderr == "how-old: couldn't save {file}: it changed during the run\n"
      }
    }

    panic("a run has fewer operations than that")
  })
}

test "an edit to the new file doesn't keep another file from being saved" with scenarios {
  change = each(Edit.all)
  with_tool(() => {
    write_file("old", drive)
    write_file("new", motor_first)
    write_file("tuned", "something else")
    (result, _) = sim.pause_at_file_operation(
      5,
      1m,
      () => run_command("old new --save tuned"),
      _ => change.make("new"),
    )
    expect result == CommandResult { exit_code: 1, stdout: motor_first_report }
    expect read_file("tuned") == motor_first_tuned and read_file("new") == change.leaves
  })
}
