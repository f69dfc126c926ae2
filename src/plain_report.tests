// What the report should say, by the plain model. Columns have a single space between them.
import ./micros { format }
import ./plain { Job }
import ./plain_rules { Run }
import ./task_set { Task }

// Returns a report's titles, rows, budgets, swaps and last line, in the form that `findings` gives
// them.
pub fn findings_in(report: Str) -> List<Text> {
  starts = [
    "chain ", "old ", "new ", "swap ", "Budget: ", "Swap ", "But ", "No single ", "Troubled ",
  ]
  report.lines()
    .map(line => line.words().list().join(" "))
    .filter(line => starts.any(start => line.starts_with(start)))
}

pub fn findings(old_run: Run, new_run: Run) -> List<Text> {
  var lines = List<Text>(), troubled = List<Text>()
  for position, chain in new_run.set.chains {
    lines.push("chain {chain.name}: {title(old_run, new_run, position)}")
    for other, old_chain in old_run.set.chains {
      if old_chain.name == chain.name { lines.push(row("old", old_run, other)) }
    }

    lines.push(row("new", new_run, position))
    if plain_rules.is_troubled(old_run, new_run, position) { troubled.push(chain.name) }
    if plain_rules.is_too_slow(old_run, new_run, position) {
      lines += swap_lines(old_run, new_run, position)
    } else {
      lines += budget_lines(old_run, new_run, position)
    }
  }

  for position, chain in old_run.set.chains {
    if new_run.set.chains.all(other => other.name != chain.name) {
      troubled.push(chain.name)
      lines += ["chain {chain.name}: DROPPED", row("old", old_run, position)]
    }
  }

  lines + ["Troubled chains: {if troubled.is_empty() { "none" } else { troubled.join(", ") }}"]
}

// Returns the `plan` rows of a report.
pub fn plan_rows_in(report: Str) -> List<Text> {
  report.lines()
    .map(line => line.words().list().join(" "))
    .filter(line => line.starts_with("plan "))
}

pub fn plan_rows(last_run: Run) -> List<Text> {
  List.filled_by(last_run.set.chains.size, chain => row("plan", last_run, chain))
}

// Returns the Plan section, just as it's printed.
pub fn plan_section(old_run: Run, new_run: Run, steps: [(Int, Int)]) -> Text {
  var text = "Plan:\n", so_far = copy new_run
  for index, (first, second) in steps {
    text.add("  {index + 1}. Swap the priorities of {named(so_far, first, second)}.\n")
    so_far = so_far.with_swap(first, second)
  }

  if steps.is_empty() { text.add("  No swaps.\n") }
  last_line = findings(old_run, so_far).last() else panic("a report has a last line")
  text + "  {last_line.replace("Troubled chains", "Still troubled")}\n"
}

fn named(run: Run, first: Size, second: Size) -> Text {
  tasks = [first, second].map(task => run.set.tasks[task])
  tasks.map(task => "{task.name} ({task.priority})").join(" and ")
}

// Returns the lines that --trace adds to a report, in the form that `trails` gives them.
pub fn trails_in(report: Str) -> List<Text> {
  report.lines()
    .map(line => line.words().list().join(" "))
    .filter(line => line.contains(" age is ") or (not line.is_empty() and line[0].is_digit()))
}

pub fn trails(old_run: Run, new_run: Run) -> List<Text> {
  var lines = List<Text>()
  for position, chain in new_run.set.chains {
    for other, old_chain in old_run.set.chains {
      if old_chain.name == chain.name { lines += trails_of("old", old_run, other) }
    }

    lines += trails_of("new", new_run, position)
    if plain_rules.best_swap(old_run, new_run, position) is some((first, second)) {
      lines += trails_of("swap", new_run.with_swap(first, second), position)
    }
  }

  for position, chain in old_run.set.chains {
    if new_run.set.chains.all(other => other.name != chain.name) {
      lines += trails_of("old", old_run, position)
    }
  }

  lines
}

pub fn trails_of(label: Str, run: Run, position: Size) -> List<Text> {
  tasks = run.set.tasks
  chain = run.set.chains[position]
  jobs = plain.schedule(tasks, run.end)
  outputs = plain.outputs(tasks, jobs, chain)
  best = outputs.min_by(times => times.1 - times.0) else return []
  worst = outputs.min_by(times => times.0 - times.1) else return []
  var ages: List<(Str, (Int, Int))> = [("best", best), ("worst", worst)], lines = List<Text>()
  if best == worst { ages = [("best and worst", best)] }
  for (kind, (sampled, output)) in ages {
    sum = "{format(output)} - {format(sampled)} = {format(output - sampled)}"
    lines.push("{label}: {kind} age is {sum}")
    last = jobs.first_where(job => job.finish == output) else panic("no job ended then")
    path =
      plain.ancestry(tasks, jobs, chain, chain.tasks.size - 1, last) else panic("it has a sample")
    for stage, job in path {
      (some(start), some(finish)) = (job.start, job.finish) else panic("the job has run")
      reads: Text = if stage == 0 {
        "takes a sample"
      } else {
        "reads {buffer(tasks, path[stage - 1], job)}"
      }

      writes: Text = if path.get(stage + 1) is some(next) {
        "writes {buffer(tasks, job, next)}"
      } else {
        "gives the output"
      }

      lines.push("{format(start)} {tasks[job.task].name} {reads}")
      lines.push("{format(finish)} {tasks[job.task].name} {writes}")
    }
  }

  lines
}

fn buffer(tasks: [Task], writer: Job, reader: Job) -> Text {
  tasks[reader.task].reads.filter(name => tasks[writer.task].writes.has(name))[0]
}

fn title(old_run: Run, new_run: Run, chain: Size) -> Str {
  before = plain_rules.earlier(old_run, new_run, chain)
  after = new_run.latencies[chain]
  if after is :silent { return "NO OUTPUT" }
  if after is :stalled(_, _) { return "STALLED" }
  if plain_rules.is_over_budget(old_run, new_run, chain) { return "OVER BUDGET" }
  if plain_rules.is_too_slow(old_run, new_run, chain) { return "SLOWER" }
  if plain_rules.is_cut_short(old_run, new_run, chain) { return "CUT SHORT" }
  if plain_rules.measures(old_run, new_run, chain).any(measure => measure.has_grown()) {
    return "slower, within budget"
  }

  if before is none { return "only in the new set" }
  if before is not some(:flowing(_, _)) { return "recovered" }
  if before == after { "same worst case" } else { "faster" }
}

fn row(label: Str, run: Run, position: Size) -> Text {
  chain = run.set.chains[position]
  jobs = plain.schedule(run.set.tasks, run.end)
  ages = plain.outputs(run.set.tasks, jobs, chain).map(times => times.1 - times.0)
  best = ages.min().map(age => format(age)) else "-"
  worst = ages.max().map(age => format(age)) else "-"
  reaction: Text = match run.latencies[position] {
    :silent => "-"
    :stalled(_, waited) => "over {format(waited)}"
    :flowing(_, longest) => format(longest)
  }

  var lost = 0
  for stage in 0..chain.tasks.size - 1 {
    lost += plain.overwritten_unread(run.set.tasks, jobs, chain, stage, run.end)
  }

  // A first task that shares no buffer with the second publishes nothing to the chain.
  is_linked = chain.tasks.size == 1
    or run.set.tasks[chain.tasks[0]].writes.any(
      name => run.set.tasks[chain.tasks[1]].reads.has(name)
    )
  published = jobs.count(job => is_linked and job.task == chain.tasks[0] and job.finish is not none)
  "{label} {best} {worst} {reaction} {lost} of {published}"
}

fn budget_lines(old_run: Run, new_run: Run, chain: Size) -> List<Text> {
  var parts = List<Text>()
  for measure in plain_rules.measures(old_run, new_run, chain) {
    budget = measure.budget else continue
    spare = budget - measure.worst
    margin: Text = if spare < 0 { "{format(-spare)} over" } else { "{format(spare)} spare" }
    parts.push("{measure.name} {format(budget)} ({margin})")
  }

  if parts.is_empty() { [] } else { ["Budget: {parts.join(", ")}."] }
}

// Returns what follows the `new` row of a chain that's too slow.
fn swap_lines(old_run: Run, new_run: Run, chain: Size) -> List<Text> {
  budget = budget_lines(old_run, new_run, chain)
  (first, second) = plain_rules.best_swap(old_run, new_run, chain)
    else return budget + ["No single priority swap shortens it safely."]
  rerun = new_run.with_swap(first, second)
  var lines: List<Text> = [row("swap", rerun, chain)]
  lines += budget
  lines.push(
    "Swap the priorities of {named(new_run, first, second)}. The rerun adds no missed deadline."
  )

  for other, before in new_run.latencies {
    after = rerun.latencies[other]
    if (before, after) is (:flowing(old_age, old_reaction), :flowing(age, reaction))
        and plain_rules.is_slower(before, after) {
      ages = "worst age {format(old_age)} -> {format(age)}"
      reactions = "worst reaction {format(old_reaction)} -> {format(reaction)}"
      lines.push("But it slows {new_run.set.chains[other].name}: {ages}, {reactions}.")
    }
  }

  lines
}

// Returns the end of a set's line in the heading.
pub fn deadlines(run: Run) -> Text {
  var counts = List<Text>()
  for position, task in run.set.tasks {
    count = run.misses.count(job => job.0 == position)
    if count > 0 { counts.push("{count} by {task.name}") }
  }

  if counts.is_empty() { "no deadline missed" } else { "DEADLINES MISSED: {counts.join(", ")}" }
}

pub fn exit_code(old_run: Run, new_run: Run) -> u8 {
  for chain in 0..new_run.set.chains.size {
    if plain_rules.is_troubled(old_run, new_run, chain) { return 1 }
  }

  names = new_run.set.chains.map(chain => chain.name)
  if not old_run.set.chains.all(chain => names.has(chain.name)) { return 1 }

  var cycle = 1
  for task in new_run.set.tasks { cycle *= task.period }
  demand = new_run.set.tasks.sum(task => cycle / task.period * task.run)
  if demand > cycle or not new_run.misses.is_empty() { 1 } else { 0 }
}

pub fn saved_lines(file_name: Str, given: [Task], saved: [Task], left_out: [(Int, Int)]) -> Text {
  var text = ""
  for (first, second) in left_out {
    text.add("Left out the swap of {given[first].name} and {given[second].name}. Try --plan.\n")
  }

  text.add("Saved {file_name}:")
  for position, task in given {
    if saved[position] != task {
      text.add(" {task.name} {task.priority} -> {saved[position].priority},")
    }
  }

  if saved == given { "{text} no changes." } else { "{text.trim_suffix(",")}." }
}
