// how-old OLD NEW
//
// Runs two versions of a task set, and shows how data age and reaction time changed.
import cli
import io
import system
import ./comparison { Comparison }
import ./history
import ./micros { Span }
import ./plan { Plan }
import ./recommendations { Recommendations }
import ./report
import ./saving { Destination }
import ./search
import ./task_file
import ./task_set { TaskSet }
import ./trace { Trace }
import ./workload

// The most jobs that either set may release, unless the run's length was chosen with --for.
const max_default_jobs = 100_000_000

// Shows how a software update changes the data age and reaction time of chains of periodic tasks.
// A line in either file such as "budget drive age=10ms reaction=25ms" caps a chain's worst case.
// A chain may get slower within a budget, and is troubled if it's over one.
// Exits with 1 if the new set troubles, cuts or drops a chain, misses a deadline or is overloaded.
// Exits with 2 for bad input, and with 3 if the report or the --save file couldn't be written.
data Options {
  old_file: cli.File,  // the task set before the update
  new_file: cli.File,  // the task set after it
  length: Text?,       // how long to run, such as 500ms (default: three whole schedule cycles)
  no_swaps: Bool,      // don't try priority swaps, each of which takes a rerun
  plan: Bool,          // find swaps that work together, in place of the single ones
  save: cli.File?,     // write a copy of NEW with the recommended swaps made (FILE may be NEW)
  trace: Bool,         // list the reads and writes behind every age
}
  where not (plan and no_swaps), "--plan can't be used with --no-swaps",
    not (save is not none and no_swaps), "--save can't be used with --no-swaps"

Options is cli.Cli {
  old_file as "OLD", new_file as "NEW", length as "--for TIME", save as "--save FILE"
}

data BadInput { message: Text }

// Returns the set with the text that it was read from.
fn load(file: cli.File) -> (TaskSet, Text) {
  text = io.read_text(file.path()) catch e { fail BadInput { message: "{e.unquoted()}" } }
  set = task_file.parse(text) catch mistake {
    fail BadInput { message: "{file.text()}:{mistake.line_number}: {mistake.problem}" }
  }

  // With nothing to follow, a wrong or empty file would pass as an update that did no harm.
  if set.chains.is_empty() {
    fail BadInput { message: "{file.text()}: there are no chains" }
  }

  (set, text)
}

fn run_length(options: Options, old_set: TaskSet, new_set: TaskSet) -> Span {
  if options.length is some(text) {
    if micros.parse(text) is some(length) and length > 0 { return length }
    fail BadInput { message: "--for has to be a time from 1us to 1e9s, such as 500ms" }
  }

  (some(old_length), some(new_length)) = (
    workload.default_length(old_set),
    workload.default_length(new_set),
  )
    else fail BadInput {
      message: "these tasks need a run of over 1e9s, so choose a length with --for",
    }

  end = max(old_length, new_length)
  if max(workload.job_count(old_set, end), workload.job_count(new_set, end)) > max_default_jobs {
    need = "a run of {micros.format(end)}, with over {max_default_jobs.with_commas()} jobs"
    fail BadInput { message: "these tasks need {need}, so choose a length with --for" }
  }

  end
}

// Returns the comparison with the new file's text, since the file may have changed by the save.
fn compare(options: Options) -> (Comparison, Text) {
  // Unless a length was chosen, neither set's run is cut short.
  claim if succeeds and options.length is none {
    Comparison { before, after } = result.0
    workload.covers_three_cycles(before.set, before.outcome.end)
      and workload.covers_three_cycles(after.set, after.outcome.end)
  }

  (old_set, _) = load(options.old_file)
  (new_set, text) = load(options.new_file)
  end = run_length(options, old_set, new_set)
  (Comparison(old_set, new_set, end), text)
}

fn try_swaps(options: Options, comparison: Comparison) -> Recommendations {
  if options.no_swaps { return :not_tried }
  if options.plan { :planned(Plan(comparison)) } else { :single(search.best_swaps(comparison)) }
}

fn main() -> u8 {
  // Unless the report or the saved file was lost, the exit code says whether there's trouble.
  claim every compare(_) returned made {
    (comparison, _) = made
    is_lost = io.with_stdout failed _ or saving.write failed _
    result == if is_lost { 3 } else if comparison.has_trouble() { 1 } else { 0 }
  }

  // A chain with no output never lets an update pass.
  claim every compare(_) returned made {
    (comparison, _) = made
    every chain in 0..comparison.after.set.chains.size {
      if comparison.after.outputs(chain).is_empty() { result != 0 }
    }
  }

  // An update never passes if it lacks a chain that the old set had.
  claim every compare(_) returned made {
    (comparison, _) = made
    every earlier in comparison.before.set.chains {
      result != 0 or any chain in comparison.after.set.chains { chain.name == earlier.name }
    }
  }

  // An update never passes with a chain cut short.
  claim every compare(_) returned made {
    (comparison, _) = made
    result != 0
      or every chain in 0..comparison.after.set.chains.size { comparison.keeps_ends(chain) }
  }

  // An update never passes with a chain over a budget that either file gives it.
  claim every compare(_) returned made {
    (comparison, _) = made
    result != 0 or every chain in 0..comparison.after.set.chains.size {
      outputs = comparison.after.outputs(chain)
      every times in outputs {
        reaction = history.waited(outputs, times.0, comparison.after.outcome.end)
        comparison.both_files_allow(chain, times.1 - times.0, reaction)
      }
    }
  }

  // What's printed is the report on that same comparison.
  claim before report.text(shown, _, _, _) {
    last compare returned made and identical(made.0, shown)
  }

  claim not compare returned _
    or io.with_stdout failed _
    or any report.text returned text { io.printed() == text }

  // Files change only by one save, to the file that --save names. Bad input never gets there.
  claim never uses files except [files.read, saving.save]
  claim saving.save.calls.size <= 1
  claim if result == 2 { saving.save never called }
  claim before saving.save(destination, _, _, _) {
    any cli.read<Options> returned given {
      given.save == destination.file and given.new_file == destination.new_file
    }
  }

  // What's saved comes from the text and the set that were compared, and the swaps found for them.
  claim before saving.save(_, original, base, recommended) {
    last compare returned made
      and original == made.1
      and identical(base, made.0.after)
      and match recommended {
        :not_tried => true
        :planned(plan) =>
          last Plan.new(from) returned found and identical(from, made.0) and identical(plan, found)
        :single(best) => last search.best_swaps returned found and identical(best, found)
      }
  }

  // The report is told just what came of the save, if there was one.
  claim before report.text(_, _, _, saved) {
    if saving.save called {
      last saving.save returned made and saved == made
    } else {
      saved is none
    }
  }

  // Apart from --help, nothing passes without being compared.
  claim if result == 0 { compare returned _ or cli.read<Options> failed _ }

  options = cli.read<Options>("how-old") catch e { return cli.report(e) }
  destination = options.save.map(file => Destination(file, options.new_file))
  (comparison, new_text) = compare(options) catch e {
    return io.report(2, "how-old: {system.unquoted_line(e.message)}")
  }

  recommended = try_swaps(options, comparison)
  saved = if destination is some(to) {
    saving.save(to, new_text, comparison.after, recommended)
  } else {
    none
  }

  traced = if options.trace { Trace(comparison, recommended) } else { Trace.empty() }
  io.with_stdout(add => add(report.text(comparison, recommended, traced, saved))) catch e {
    return io.report(3, "how-old: the report is incomplete: {e}")
  }

  if destination is not none and saved is none { return 3 }
  if comparison.has_trouble() { 1 } else { 0 }
}
