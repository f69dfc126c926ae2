// how-old OLD NEW
//
// Runs two versions of a task set, and shows how data age and reaction time changed.
import cli
import file_changes { Snapshot }
import io
import system
import ./advice { Swap }
import ./comparison { Comparison, Version }
import ./history
import ./micros { Span }
import ./plan { Plan }
import ./recommendations { Recommendations }
import ./report
import ./saved_swaps { SavedSwaps }
import ./saved_text { SavedText }
import ./search
import ./task_file
import ./task_set { TaskSet }
import ./workload

// The most jobs that either set may release, unless the run's length was chosen with --for.
const max_default_jobs = 100_000_000

// Shows how a software update changes the data age and reaction time of chains of periodic tasks.
// A line in either file such as "budget drive age=10ms reaction=25ms" caps a chain's worst case.
// A chain may get slower within a budget, and is troubled if it's over one.
// Exits with 1 if the new set troubles, cuts or drops a chain, misses a deadline or is overloaded.
// Exits with 2 for bad input, and with 3 if the report or the --save file couldn't be written.
data Options {
  old_file: cli.File,  // the task set before the update
  new_file: cli.File,  // the task set after it
  length: Text?,       // how long to run, such as 500ms (default: three whole schedule cycles)
  no_swaps: Bool,      // don't try priority swaps, each of which takes a rerun
  plan: Bool,          // find swaps that work together, in place of the single ones
  save: cli.File?,     // write a copy of NEW with the recommended swaps made (FILE may be NEW)
  trace: Bool,         // list the reads and writes behind every age
}
  where not (plan and no_swaps), "--plan can't be used with --no-swaps",
    not (save is not none and no_swaps), "--save can't be used with --no-swaps"

Options is cli.Cli {
  old_file as "OLD", new_file as "NEW", length as "--for TIME", save as "--save FILE"
}

data BadInput { message: Text }

// Returns the set with the text that it was read from.
fn load(file: cli.File) -> (TaskSet, Text) {
  text = io.read_text(file.path()) catch e { fail BadInput { message: "{e.unquoted()}" } }
  set = task_file.parse(text) catch mistake {
    fail BadInput { message: "{file.text()}:{mistake.line_number}: {mistake.problem}" }
  }

  // With nothing to follow, a wrong or empty file would pass as an update that did no harm.
  if set.chains.is_empty() {
    fail BadInput { message: "{file.text()}: there are no chains" }
  }

  (set, text)
}

fn run_length(options: Options, old_set: TaskSet, new_set: TaskSet) -> Span {
  if options.length is some(text) {
    if micros.parse(text) is some(length) and length > 0 { return length }
    fail BadInput { message: "--for has to be a time from 1us to 1e9s, such as 500ms" }
  }

  (some(old_length), some(new_length)) = (
    workload.default_length(old_set),
    workload.default_length(new_set),
  )
    else fail BadInput {
      message: "these tasks need a run of over 1e9s, so choose a length with --for",
    }

  end = max(old_length, new_length)
  if max(workload.job_count(old_set, end), workload.job_count(new_set, end)) > max_default_jobs {
    need = "a run of {micros.format(end)}, with over {max_default_jobs.with_commas()} jobs"
    fail BadInput { message: "these tasks need {need}, so choose a length with --for" }
  }

  end
}

// The new task file as the run found it. It's kept for --save, since the file may be edited,
// replaced or removed by then.
data Original { text: Text, is_saved_over: Bool }

data Compared { comparison: Comparison, original: Original }

fn compare(options: Options) -> Compared {
  // Unless a length was chosen, neither set's run is cut short.
  claim if succeeds and options.length is none {
    Comparison { before, after } = result.comparison
    workload.covers_three_cycles(before.set, before.outcome.end)
      and workload.covers_three_cycles(after.set, after.outcome.end)
  }

  // If this can't be told, `save` asks again, and it's the save that fails.
  is_saved_over = saves_over_new_file(options) catch _ { false }
  (old_set, _) = load(options.old_file)
  (new_set, text) = load(options.new_file)
  end = run_length(options, old_set, new_set)
  Compared {
    comparison: Comparison(old_set, new_set, end),
    original: Original { text, is_saved_over },
  }
}

fn try_swaps(options: Options, comparison: Comparison) -> Recommendations {
  if options.no_swaps { return :not_tried }
  if options.plan { :planned(Plan(comparison)) } else { :single(search.best_swaps(comparison)) }
}

// Returns the swaps that --save makes, and those that it leaves out.
fn choose_swaps(base: Version, recommended: Recommendations) -> (List<Swap>, List<Swap>) {
  match recommended {
    :not_tried => ([], [])
    :planned(plan) => (plan.swaps, [])
    :single(found) => {
      singles = SavedSwaps(base, found)
      (singles.swaps, singles.left_out)
    }
  }
}

fn saves_over_new_file(options: Options) -> Bool {
  options.save is some(file) and io.is_same_file(file.path(), options.new_file.path())
}

fn save(options: Options, path: Path, contents: [u8], original: Original) {
  // There's at most one write, which is of the whole file, and this succeeds exactly if that did.
  claim io.save.calls.size + Snapshot.replace_if_unchanged.calls.size <= 1
  claim succeeds == (io.save returned _ or Snapshot.replace_if_unchanged returned _)

  // The new task file is replaced only if it still holds what was read.
  claim before io.save(to, written, _) {
    to == path
      and written == contents
      and not original.is_saved_over
      and last saves_over_new_file returned false
  }

  claim before Snapshot.replace_if_unchanged(snapshot, to, written, _) {
    to == path
      and written == contents
      and snapshot.bytes is some(held)
      and held == original.text.bytes
  }

  if original.is_saved_over or saves_over_new_file(options) {
    Snapshot { bytes: copy original.text.bytes }.replace_if_unchanged(path, contents)
  } else {
    io.save(path, contents)
  }
}

// Returns none if the file wasn't written, after saying why.
fn try_to_save(
  options: Options,
  file: cli.File,
  compared: Compared,
  recommended: Recommendations,
) -> report.Saved? {
  base = compared.comparison.after
  (chosen, left_out) = choose_swaps(base, recommended)
  tuned = SavedText(compared.original.text, base.set, chosen)
  save(options, file.path(), tuned.text, compared.original) catch e {
    problem: Text = if e.reason is :changed {
      "{file.text()}: it changed during the run"
    } else {
      "{e.unquoted()}"
    }

    Log.line("how-old: couldn't save {system.unquoted_line(problem)}")
    return none
  }

  report.Saved { file_name: file.text(), changes: tuned.changes, left_out }
}

fn main() -> u8 {
  // Unless the report or the saved file was lost, the exit code says whether there's trouble.
  claim every compare(_) returned made {
    comparison = made.comparison
    is_lost = io.with_stdout failed _ or save failed _
    result == if is_lost { 3 } else if comparison.has_trouble() { 1 } else { 0 }
  }

  // A chain with no output never lets an update pass.
  claim every compare(_) returned made {
    comparison = made.comparison
    every chain in 0..comparison.after.set.chains.size {
      if comparison.after.outputs(chain).is_empty() { result != 0 }
    }
  }

  // An update never passes if it lacks a chain that the old set had.
  claim every compare(_) returned made {
    comparison = made.comparison
    every earlier in comparison.before.set.chains {
      result != 0 or any chain in comparison.after.set.chains { chain.name == earlier.name }
    }
  }

  // An update never passes with a chain cut short.
  claim every compare(_) returned made {
    comparison = made.comparison
    result != 0
      or every chain in 0..comparison.after.set.chains.size { comparison.keeps_ends(chain) }
  }

  // An update never passes with a chain over a budget that either file gives it.
  claim every compare(_) returned made {
    comparison = made.comparison
    result != 0 or every chain in 0..comparison.after.set.chains.size {
      outputs = comparison.after.outputs(chain)
      every times in outputs {
        reaction = history.waited(outputs, times.0, comparison.after.outcome.end)
        comparison.both_files_allow(chain, times.1 - times.0, reaction)
      }
    }
  }

  // What's printed is the report on that same comparison.
  claim before report.text(shown, _, _, _) {
    last compare returned made and identical(made.comparison, shown)
  }

  claim not compare returned _
    or io.with_stdout failed _
    or any report.text returned text { io.printed() == text }

  // The only write is one whole save, to the file that --save names. Bad input never gets there.
  claim never uses files except [files.read, io.save, Snapshot.replace_if_unchanged]
  claim never uses files except [files.read, save]
  claim save.calls.size <= 1
  claim before save(_, path, _, _) {
    any cli.read<Options> returned given { given.save is some(file) and path == file.path() }
  }

  claim if result == 2 { save never called }

  // What's saved is the tuned copy of the text that was compared.
  claim before SavedText.new(text, set, _) {
    last compare returned made and text == made.original.text and set == made.comparison.after.set
  }

  claim before save(_, _, contents, _) {
    last SavedText.new returned tuned and contents == tuned.text
  }

  claim before save(_, _, _, original) { last compare returned made and original == made.original }

  // Its swaps are those of a plan or a SavedSwaps for that set, so their claims hold of it.
  claim before SavedText.new(_, _, chosen) {
    last compare returned made
      and (chosen.is_empty()
        or (last Plan.new(from) returned plan
          and identical(from, made.comparison)
          and chosen == plan.swaps)
        or (last SavedSwaps.new(base, found) returned singles
          and (last search.best_swaps returned best and identical(found, best))
          and identical(base, made.comparison.after)
          and chosen == singles.swaps))
  }

  // The report is told of a save exactly if one succeeded, and is given that copy's changes.
  claim before report.text(_, _, _, saved) {
    (saved is not none) == (save returned _)
      and if saved is some(file) {
        last SavedText.new returned tuned and file.changes == tuned.changes
      }
  }

  // Apart from --help, nothing passes without being compared.
  claim if result == 0 { compare returned _ or cli.read<Options> failed _ }

  options = cli.read<Options>("how-old") catch e { return cli.report(e) }
  compared = compare(options) catch e {
    return io.report(2, "how-old: {system.unquoted_line(e.message)}")
  }

  comparison = compared.comparison
  recommended = try_swaps(options, comparison)
  saved = if options.save is some(file) {
    try_to_save(options, file, compared, recommended)
  } else {
    none
  }

  io.with_stdout(add => add(report.text(comparison, recommended, options.trace, saved))) catch e {
    return io.report(3, "how-old: the report is incomplete: {e}")
  }

  if options.save is not none and saved is none { return 3 }
  if comparison.has_trouble() { 1 } else { 0 }
}
