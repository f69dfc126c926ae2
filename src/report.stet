// Writes a comparison for a person to read.
import unicode
import ./advice { Advice }
import ./comparison { Comparison, Version }
import ./history { superseded_at }
import ./latency { Verdict }
import ./micros { Micros, format }
import ./plan { Plan }
import ./priority_swap { Swap }
import ./recommendations { Recommendations }
import ./saving { Saved }
import ./task_set { TaskSet }
import ./trace { Label, Trace, Trail }
import ./workload

// A chain as one version ran it, which makes one row of a table. It has trails only with --trace.
type Side { label: Str, version: read Version, chain: Size, trails: [Trail] }

fn Side.new(label: Label, version: Version, chain: Size, trace: Trace) -> Side {
  Side { label: label.text, version, chain, trails: trace.trails(label, chain) }
}

pub fn text(
  comparison: Comparison,
  recommended: Recommendations,
  trace: Trace,
  saved: Saved?,
) -> Text {
  // Every chain with no output is flagged by name.
  claim every chain in 0..comparison.after.set.chains.size {
    flags_if_silent(result, comparison, chain)
  }

  var sections: List<Text> = [heading(comparison)]
  for position in 0..comparison.after.set.chains.size {
    invariant sections.size == position + 1
    invariant every done in 0..position { flags_if_silent(sections[done + 1], comparison, done) }

    sections.push(chain_section(comparison, position, recommended, trace))
  }

  for chain in comparison.dropped_chains() {
    name = comparison.before.set.chains[chain].name
    side = Side(:before, comparison.before, chain, trace)
    sections.push("chain {name}: DROPPED\n{details([side])}")
  }

  if recommended is :planned(plan) { sections.push(plan_section(comparison.after.set, plan)) }
  if saved is some(file) { sections.push(saved_section(comparison.after.set, file)) }
  sections.push("Troubled chains: {troubled_names(comparison)}\n")

  sections.join("\n")
}

fn troubled_names(comparison: Comparison) -> Text {
  names = comparison.troubled_chains().map(chain => comparison.after.set.chains[chain].name)
    + comparison.dropped_chains().map(chain => comparison.before.set.chains[chain].name)
  if names.is_empty() { "none" } else { names.join(", ") }
}

fn plan_section(new_set: TaskSet, plan: Plan) -> Text {
  var out = "Plan:\n", so_far = copy new_set
  for index, swap in plan.swaps {
    out.add("  {index + 1}. {instruction(so_far, swap)}\n")
    so_far = swap.apply(so_far)
  }

  if plan.swaps.is_empty() { out.add("  No swaps.\n") }
  out + "  Still troubled: {troubled_names(plan.rerun)}\n"
}

fn saved_section(new_set: TaskSet, saved: Saved) -> Text {
  var out = ""
  for swap in saved.left_out {
    (first, second) = (new_set.tasks[swap.first].name, new_set.tasks[swap.second].name)
    out.add("Left out the swap of {first} and {second}. Try --plan.\n")
  }

  out + saved_line(new_set, saved)
}

fn saved_line(new_set: TaskSet, saved: Saved) -> Text {
  changes =
    saved.changes.map(change => "{new_set.tasks[change.task].name} {change.from} -> {change.to}")
  "Saved {saved.file_name}: {if changes.is_empty() { "no changes" } else { changes.join(", ") }}.\n"
}

spec fn flags_if_silent(shown: [u8], comparison: Comparison, chain: Size) -> Bool {
  require chain < comparison.after.set.chains.size

  not comparison.after.outputs(chain).is_empty() or shown.contains(flag(comparison, chain))
}

spec fn flag(comparison: Comparison, chain: Size) -> [u8] {
  require chain < comparison.after.set.chains.size

  "chain {comparison.after.set.chains[chain].name}: NO OUTPUT\n"
}

fn chain_section(
  comparison: Comparison,
  chain: Size,
  recommended: Recommendations,
  trace: Trace,
) -> Text {
  claim flags_if_silent(result, comparison, chain)

  var sides = List<Side>()
  if comparison.old_position(chain) is some(earlier) {
    sides.push(Side(:before, comparison.before, earlier, trace))
  }

  sides.push(Side(:after, comparison.after, chain, trace))

  verdict = comparison.verdict(chain)
  var conclusion = ""
  if verdict.is_too_slow and recommended is :single(found) {
    if found[chain] is some(best) {
      sides.push(Side(:swap, best.rerun, chain, trace))
      conclusion = recommendation(comparison.after, best)
    } else {
      conclusion = "  No single priority swap shortens it safely.\n"
    }
  }

  if recommended.plan_rerun() is some(rerun) { sides.push(Side(:plan, rerun, chain, trace)) }

  name = comparison.after.set.chains[chain].name
  body = details(sides) + budget_line(comparison, chain)
  "chain {name}: {title(verdict, comparison.is_cut_short(chain))}\n{body}{conclusion}"
}

// It's empty unless the chain flows and has a budget.
fn budget_line(comparison: Comparison, chain: Size) -> Text {
  :flowing(age, reaction) = comparison.after.latency(chain) else return ""
  budget = comparison.budget(chain)
  var measures = List<Text>()
  if budget.age is some(most) { measures.push("age {against(most, age)}") }
  if budget.reaction is some(most) { measures.push("reaction {against(most, reaction)}") }
  if measures.is_empty() { "" } else { "  Budget: {measures.join(", ")}.\n" }
}

fn against(budget: Micros, worst: Micros) -> Text {
  side = if worst > budget { "over" } else { "spare" }
  "{format(budget)} ({format((budget - worst).abs())} {side})"
}

fn instruction(set: TaskSet, swap: Swap) -> Text {
  first = set.tasks[swap.first]
  second = set.tasks[swap.second]
  "Swap the priorities of {first.name} ({first.priority}) and {second.name} ({second.priority})."
}

fn recommendation(base: Version, best: Advice) -> Text {
  var out = "  {instruction(base.set, best.swap)} The rerun adds no missed deadline.\n"
  for chain in advice.slowed_chains(base, best.rerun).iter() {
    (:flowing(old_age, old_reaction), :flowing(age, reaction)) =
      (base.latency(chain), best.rerun.latency(chain)) else panic("a slowed chain flows both times")
    name = base.set.chains[chain].name
    out.add("  But it slows {name}: worst age {format(old_age)} -> {format(age)}, ")
    out.add("worst reaction {format(old_reaction)} -> {format(reaction)}.\n")
  }

  out
}

table title(verdict: Verdict, is_cut_short: Bool) -> Str {
  :silent               | _     => "NO OUTPUT"
  :stalled              | _     => "STALLED"
  :over_budget          | _     => "OVER BUDGET"
  :slower               | _     => "SLOWER"
  _                     | true  => "CUT SHORT"
  :slower_within_budget | false => "slower, within budget"
  :unchanged            | false => "same worst case"
  :faster               | false => "faster"
  :recovered            | false => "recovered"
  :added                | false => "only in the new set"
}

fn heading(comparison: Comparison) -> Text {
  var out = "Ran each task set for {format(comparison.after.outcome.end)}.\n"
  if not (is_full_run(comparison.before) and is_full_run(comparison.after)) {
    out.add("That may not cover the whole schedule, so a longer run (--for) could find worse.\n")
  }

  out + "old: {deadlines(comparison.before)}\nnew: {deadlines(comparison.after)}\n"
}

fn is_full_run(version: Version) -> Bool {
  var late_tasks = List<Size>()
  for task, jobs in version.outcome.missed {
    if not jobs.is_empty() { late_tasks.push(task) }
  }

  workload.full_length(version.set, late_tasks) is some(length) and length <= version.outcome.end
}

fn deadlines(version: Version) -> Text {
  var load = "load {workload.load_percent(version.set).to_fixed(1)}%"
  if workload.is_overloaded(version.set) { load.add(" (OVERLOADED)") }

  var misses = List<Text>()
  for task, jobs in version.outcome.missed {
    if not jobs.is_empty() {
      misses.push("{jobs.count()} by {version.set.tasks[task].name}")
    }
  }

  if misses.is_empty() { return "{load}, no deadline missed" }
  "{load}, DEADLINES MISSED: {misses.join(", ")}"
}

fn details(sides: [Side]) -> Text {
  var out = ""
  paths = sides.map(side => side.task_names().join(" -> "))
  if paths.all(path => path == paths[0]) {
    out.add("  {paths[0]}\n")
  } else {
    // Only old and new can differ, since a swap leaves the path alone.
    out.add("  old: {paths[0]}\n  new: {paths[1]}\n")
  }

  var rows = List<List<Text>>()
  rows.push(["", "best age", "worst age", "worst reaction", "overwritten unread"])
  for side in sides { rows.push(side.row()) }
  out.add(indented("  ", unicode.format_table(rows, [:left, :right, :right, :right, :right])))

  for side in sides {
    for remark in side.remarks() { out.add("  {side.label}: {remark}\n") }
    out.add(side.trail_lines())
  }

  out
}

fn Side.task_names(self) -> List<Text> { @version.set.task_names(@chain) }

fn Side.row(self) -> List<Text> {
  spec outputs = @version.outputs(@chain)
  claim result.size == 5 and result[0] == @label
  claim if outputs.is_empty() { result[1] == "-" and result[2] == "-" and result[3] == "-" }

  // Each age is that of a real output, and no output was younger than the best or older than the
  // worst.
  claim outputs.is_empty() or any best in outputs {
    result[1] == format(best.1 - best.0)
      and every times in outputs { times.1 - times.0 >= best.1 - best.0 }
  }

  claim outputs.is_empty() or any worst in outputs {
    result[2] == format(worst.1 - worst.0)
      and every times in outputs { times.1 - times.0 <= worst.1 - worst.0 }
  }

  // The reaction is a real sample's, and none took longer. It says "over" if it hadn't finished.
  claim outputs.is_empty() or any worst in outputs {
    end = @version.outcome.end
    wait = history.waited(outputs, worst.0, end)
    (every times in outputs { history.waited(outputs, times.0, end) <= wait })
      and result[3]
        == if superseded_at(outputs, worst.0) is none { over(wait) } else { format(wait) }
  }

  tracker = @version.outcome.chains[@chain]
  reaction: Text = match @version.latency(@chain) {
    :silent => "-"
    :stalled(_, wait) => over(wait)
    :flowing(_, worst) => format(worst)
  }

  var lost = 0
  for stage in 0..tracker.stages.size - 1 { lost += tracker.overwritten_unread(stage) }
  [
    @label,
    tracker.best_age.map(age => format(age.length())) else "-",
    tracker.worst_age.map(age => format(age.length())) else "-",
    reaction,
    "{lost} of {tracker.stages[0].sent.count}",
  ]
}

fn over(time: Int) -> Text { "over {format(time)}" }

// Says where samples were lost, and why a chain doesn't flow.
fn Side.remarks(self) -> List<Text> {
  tracker = @version.outcome.chains[@chain]
  names = @task_names()
  var remarks = List<Text>()
  for stage in 0..names.size - 1 {
    buffer = @version.set.buffer_after(@version.set.chains[@chain], stage) else continue
    lost = tracker.overwritten_unread(stage)
    if lost > 0 {
      remarks.push(
        "{lost.with_noun("sample")} overwritten in {buffer}, unread by {names[stage + 1]}"
      )
    }
  }

  match @version.latency(@chain) {
    :silent => remarks.push("no output, since {@blockage()}")
    :stalled(_, waited) => {
      sampled = format(@version.outcome.end - waited)
      remarks.push("no sample newer than the one at {sampled} had come out when the run ended")
    }
    :flowing(_, _) => {}
  }

  remarks
}

fn Side.trail_lines(self) -> Text {
  match @trails {
    [both] => @trail("best and worst", both)
    [best, worst] => @trail("best", best) + @trail("worst", worst)
    else => ""
  }
}

fn Side.trail(self, kind: Str, found: Trail) -> Text {
  chain = @version.set.chains[@chain]
  Trail { age, visits } = found
  names = @task_names()
  var rows = List<List<Text>>(), input = "takes a sample"
  for stage, visit in visits {
    buffer = @version.set.buffer_after(chain, stage)
    output: Text = if buffer is some(name) { "writes {name}" } else { "gives the output" }
    rows.push([format(visit.read_at), "{names[stage]} {input}"])
    rows.push([format(visit.written_at), "{names[stage]} {output}"])
    if buffer is some(name) { input = "reads {name}" }
  }

  sum = "{format(age.output)} - {format(age.sampled)} = {format(age.length())}"
  "  {@label}: {kind} age is {sum}\n{indented("    ", unicode.format_table(rows, [:right]))}"
}

fn indented(margin: Str, block: Str) -> Text {
  block.lines().map(line => "{margin}{line}\n").join("")
}

// Names the first place that no sample got past, in a chain that has no output.
fn Side.blockage(self) -> Text {
  names = @task_names()
  for stage, progress in @version.outcome.chains[@chain].stages {
    name = names[stage]
    if progress.received.count == 0 {
      return if stage == 0 {
        "{name} never ran"
      } else {
        "{name} never read a sample from {names[stage - 1]}"
      }
    }

    if stage + 1 < names.size
        and @version.set.buffer_after(@version.set.chains[@chain], stage) is none {
      return "{names[stage + 1]} reads no buffer that {name} writes"
    }

    if progress.sent.count == 0 { return "{name} never finished a job that had a sample" }
  }

  panic("a sample that gets past every stage is an output")
}
