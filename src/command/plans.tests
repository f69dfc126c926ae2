// The swaps that --plan finds to work together.
import server/scenarios { CommandResult }
import ../plain_report
import ../plain_rules { Run }
import ../samples
import ../sets {
  backward, drive, drive_and_stop, with_priorities, with_settings, with_spare_budget,
}
import ../task_set { TaskSet }
import ./tool { run_on, with_tool }

pub const spare_budget_report = """
  Ran each task set for 180ms.
  old: load 60.0%, no deadline missed
  new: load 60.0%, no deadline missed

  chain drive: OVER BUDGET
    pedal -> torque -> motor
          best age  worst age  worst reaction  overwritten unread
    old       36ms       36ms            56ms              0 of 9
    new       36ms       36ms            56ms              0 of 9
    plan       5ms        5ms            25ms              0 of 9
    Budget: age 7ms (29ms over).

  chain stop: same worst case
    radar -> brake
          best age  worst age  worst reaction  overwritten unread
    old        7ms       17ms            27ms              0 of 9
    new        7ms       17ms            27ms              0 of 9
    plan      10ms       20ms            30ms              0 of 9
    Budget: age 20ms (3ms spare), reaction 35ms (8ms spare).

  Plan:
    1. Swap the priorities of pedal (1) and motor (4).
    2. Swap the priorities of pedal (4) and radar (3).
    Still troubled: none

  Troubled chains: drive

  """

// Edits the set as a person would who reads the plan.
fn follow_plan(set: TaskSet, report: Str) -> TaskSet {
  var edited = copy set
  for line in report.lines() {
    [_, "Swap", _, _, _, first, first_had, "and", second, second_had] =
      line.words().list() else continue
    for edit task in edited.tasks {
      if task.name == first { task.priority = priority_in(second_had) }
      if task.name == second { task.priority = priority_in(first_had) }
    }
  }

  edited
}

fn priority_in(word: Str) -> Int {
  word.trim_chars(ascii_set("().")).to_int() else panic("it's a number")
}

fn names_after(report: Str, label: Str) -> List<Text> {
  line = report.lines().first_where(line => line.starts_with(label)) else panic("no such line")
  line.trim_prefix(label).split_text(", ").filter(name => name != "none").map(name => copy name)
}

test "a plan turns a backward chain around in two steps" with scenarios {
  old_text = """
    task pedal period=10ms run=1ms priority=5 writes=position
    task filter period=10ms run=1ms priority=4 reads=position writes=smooth
    task torque period=10ms run=1ms priority=3 reads=smooth writes=request
    task traction period=10ms run=1ms priority=2 reads=request writes=safe
    task motor period=10ms run=1ms priority=1 reads=safe
    chain drive: pedal -> filter -> torque -> traction -> motor
    """
  new_text = with_priorities(old_text, [1, 2, 3, 4, 5])
  report = """
    Ran each task set for 130ms.
    old: load 50.0%, no deadline missed
    new: load 50.0%, no deadline missed

    chain drive: SLOWER
      pedal -> filter -> torque -> traction -> motor
            best age  worst age  worst reaction  overwritten unread
      old        5ms        5ms            15ms             0 of 13
      new       37ms       37ms            47ms             0 of 13
      plan       5ms        5ms            15ms             0 of 13

    Plan:
      1. Swap the priorities of filter (2) and traction (4).
      2. Swap the priorities of pedal (1) and motor (5).
      Still troubled: none

    Troubled chains: drive

    """
  with_tool(() => {
    expect run_on(old_text, new_text, "--plan") == CommandResult { exit_code: 1, stdout: report }
  })
}

test "a plan may spend another chain's spare budget" with scenarios {
  with_tool(() => {
    expect run_on(drive_and_stop, with_spare_budget, "--plan")
      == CommandResult { exit_code: 1, stdout: spare_budget_report }
  })
}

test "a plan stops short if a further step would make another chain too slow" with scenarios {
  new_text = "{drive_and_stop}budget drive age=7ms\n"
  report = """
    Ran each task set for 180ms.
    old: load 60.0%, no deadline missed
    new: load 60.0%, no deadline missed

    chain drive: OVER BUDGET
      pedal -> torque -> motor
            best age  worst age  worst reaction  overwritten unread
      old       36ms       36ms            56ms              0 of 9
      new       36ms       36ms            56ms              0 of 9
      plan      15ms       15ms            35ms              0 of 9
      Budget: age 7ms (29ms over).

    chain stop: same worst case
      radar -> brake
            best age  worst age  worst reaction  overwritten unread
      old        7ms       17ms            27ms              0 of 9
      new        7ms       17ms            27ms              0 of 9
      plan       5ms        8ms            25ms              0 of 9

    Plan:
      1. Swap the priorities of torque (2) and brake (5).
      Still troubled: drive

    Troubled chains: drive

    """
  with_tool(() => {
    expect run_on(drive_and_stop, new_text, "--plan")
      == CommandResult { exit_code: 1, stdout: report }
  })
}

test "a plan with no steps adds no rows, and names all that's still troubled" with scenarios {
  base = """
    task pedal period=10ms run=1ms priority=3 writes=position
    task motor period=10ms run=1ms priority=2 reads=position
    task lamp period=10ms run=1ms priority=1 reads=position
    chain drive: pedal -> motor
    chain light: pedal -> lamp

    """
  old_text =
    base + "chain sense: pedal\nbudget drive age=5ms\nbudget light age=5ms\nbudget sense age=5ms"
  new_text = with_settings(base, "motor run=1.5ms; lamp reads=positon")
  report = """
    Ran each task set for 70ms.
    old: load 30.0%, no deadline missed
    new: load 35.0%, no deadline missed

    chain drive: SLOWER
      pedal -> motor
           best age  worst age  worst reaction  overwritten unread
      old       2ms        2ms            12ms              0 of 7
      new     2.5ms      2.5ms          12.5ms              0 of 7
      Budget: age 5ms (2.5ms spare).

    chain light: NO OUTPUT
      pedal -> lamp
           best age  worst age  worst reaction  overwritten unread
      old       3ms        3ms            13ms              0 of 7
      new         -          -               -              0 of 0
      new: no output, since lamp reads no buffer that pedal writes

    chain sense: DROPPED
      pedal
           best age  worst age  worst reaction  overwritten unread
      old       1ms        1ms            11ms              0 of 7

    Plan:
      No swaps.
      Still troubled: drive, light, sense

    Troubled chains: drive, light, sense

    """
  with_tool(() => {
    expect run_on(old_text, new_text, "--plan") == CommandResult { exit_code: 1, stdout: report }
  })
}

test "there's a plan section even if all is well" with scenarios {
  with_tool(() => {
    result = run_on(drive, drive, "--plan")
    expect result.stdout.ends_with(
      "0 of 7\n\nPlan:\n  No swaps.\n  Still troubled: none\n\nTroubled chains: none\n"
    )
    expect result.exit_code == 0
  })
}

test "--plan is refused with --no-swaps" with scenarios {
  with_tool(() => {
    result = run_on(drive, backward(drive), each("--plan --no-swaps", "--no-swaps --plan"))
    expect result.exit_code == 2 and result.stdout == ""
    expect result.stderr.contains("--plan can't be used with --no-swaps")
  })
}

test "--plan adds the plain model's rows, trails and section, and changes nothing else" (
  seed: u64,
  update: u64,
) with scenarios {
  set = each(samples.random_set(seed), samples.roomy_set(seed))
  (old_set, updated) = samples.budgeted_update(set, update)
  new_set = each(updated, samples.rerouted(updated, seed))
  (old_run, new_run) = (Run(old_set, 100), Run(new_set, 100))
  (steps, last_run) = plain_rules.plan(old_run, new_run)
  with_tool(() => {
    (old_text, new_text) = (samples.file_text(old_set), samples.file_text(new_set))
    planned = run_on(old_text, new_text, "--for 100us --trace --plan")
    bare = run_on(old_text, new_text, "--for 100us --trace --no-swaps")
    expect planned.exit_code == bare.exit_code
    expect plain_report.findings_in(planned.stdout) == plain_report.findings_in(bare.stdout)

    section = plain_report.plan_section(old_run, new_run, steps)
    expect planned.stdout.contains("\n\n{section}\nTroubled chains: ")
    if steps.is_empty() {
      expect planned.stdout.replace("{section}\n", "") == bare.stdout
      return
    }

    expect plain_report.plan_rows_in(planned.stdout) == plain_report.plan_rows(last_run)
    trails = plain_report.trails_in(planned.stdout).join("\n")
    for chain in 0..new_set.chains.size {
      expected = plain_report.trails_of("new", new_run, chain)
        + plain_report.trails_of("plan", last_run, chain)
      expect trails.contains(expected.join("\n"))
    }
  })
}

test "following a plan gives its rows, with no job newly late and no chain newly troubled" (
  seed: u64,
  update: u64,
  length: u8,
) with scenarios {
  end = Int(length) + 1
  set = each(samples.random_set(seed), samples.roomy_set(seed))
  (old_set, new_set) = samples.budgeted_update(set, update)
  with_tool(() => {
    old_text = samples.file_text(old_set)
    planned = run_on(old_text, samples.file_text(new_set), "--for {end}us --plan").stdout
    edited = follow_plan(new_set, planned)
    rerun = run_on(old_text, samples.file_text(edited), "--for {end}us --no-swaps").stdout
    if not planned.contains("No swaps.") {
      rows = plain_report.findings_in(rerun).filter(line => line.starts_with("new "))
      expect plain_report.plan_rows_in(planned) == rows.map(row => row.replace("new ", "plan "))
    }

    were_late = Run(new_set, end).misses
    expect Run(edited, end).misses.all(job => were_late.has(job))

    were_troubled = names_after(planned, "Troubled chains: ")
    are_troubled = names_after(rerun, "Troubled chains: ")
    expect are_troubled.all(name => were_troubled.has(name))
    expect are_troubled == names_after(planned, "  Still troubled: ")
  })
}
