// Carries out --save. saved_swaps.stet chooses among the single swaps, and saved_text.stet makes
// them in a copy of the new task file.
import cli
import file_changes { Snapshot }
import io
import system
import ./comparison { Version }
import ./priority_swap { Swap }
import ./recommendations { Recommendations }
import ./saved_swaps { SavedSwaps }
import ./saved_text { SavedText }
import ./task_file { Change }

// The file that --save names. If it's the new task file, an edit that's made to it during the run
// has to be kept.
//
// Whether it's the new file is asked twice, and either yes counts. Only the answer from the start
// of the run knows a file that has since been removed, or a link that has been replaced. Only the
// answer at the save knows a link that has been made since.
pub type Destination {
  pub readonly file: cli.File,
  pub readonly new_file: cli.File,
  pub readonly was_new_file: Bool,
}

// Call this before the new file is read.
pub fn Destination.new(file: cli.File, new_file: cli.File) -> Destination {
  // If this can't be told now, `write` asks again, and fails if it still can't.
  Destination { file, new_file, was_new_file: is_same_file(file, new_file) catch _ { false } }
}

fn is_same_file(file: cli.File, other: cli.File) -> Bool {
  io.is_same_file(file.path(), other.path())
}

// What the report says of a copy that has been written.
pub data Saved { file_name: Text, changes: List<Change>, left_out: List<Swap> }

// `original` is the new file's text as the run found it, and `base` is the set that it was read as.
// Returns none if the file wasn't written, after saying why.
pub fn save(
  destination: Destination,
  original: Str,
  base: Version,
  recommended: Recommendations,
) -> Saved? {
  // It changes files only by one call of `write`, with the original's edited copy.
  claim never uses files except [files.read, write]
  claim write.calls.size <= 1
  claim before SavedText.new(text, set, _) { text == original and set == base.set }
  claim before write(to, contents, expected) {
    to == destination
      and expected == original
      and last SavedText.new returned edited
      and contents == edited.text
  }

  // Its swaps are a plan's or a SavedSwaps', so their claims hold of the saved set.
  claim before SavedText.new(_, _, chosen) {
    match recommended {
      :not_tried => chosen.is_empty()
      :planned(plan) => chosen == plan.swaps
      :single(found) => last SavedSwaps.new(from, among) returned singles
        and identical(from, base)
        and identical(among, found)
        and chosen == singles.swaps
    }
  }

  // It tells of a save exactly if one succeeded, and gives that copy's changes.
  claim (result is not none) == (write returned _)
  claim if result is some(saved) {
    last SavedText.new returned edited and saved.changes == edited.changes
  }

  (chosen, left_out) = choose_swaps(base, recommended)
  edited = SavedText(original, base.set, chosen)
  write(destination, edited.text, original) catch e {
    problem: Text = if e.reason is :changed {
      "{destination.file.text()}: it changed during the run"
    } else {
      "{e.unquoted()}"
    }

    Log.line("how-old: couldn't save {system.unquoted_line(problem)}")
    return none
  }

  Saved { file_name: destination.file.text(), changes: edited.changes, left_out }
}

// Returns the swaps to make, and those to leave out.
fn choose_swaps(base: Version, recommended: Recommendations) -> (List<Swap>, List<Swap>) {
  match recommended {
    :not_tried => ([], [])
    :planned(plan) => (plan.swaps, [])
    :single(found) => {
      singles = SavedSwaps(base, found)
      (singles.swaps, singles.left_out)
    }
  }
}

fn write(destination: Destination, contents: [u8], original: Str) {
  // There's at most one write, by an all-or-nothing save, and this succeeds exactly if that did.
  claim never uses files except [files.read, io.save, Snapshot.replace_if_unchanged]
  claim io.save.calls.size + Snapshot.replace_if_unchanged.calls.size <= 1
  claim succeeds == (io.save returned _ or Snapshot.replace_if_unchanged returned _)

  // The new task file is replaced only if it still holds what was read.
  claim before io.save(to, written, _) {
    to == destination.file.path()
      and written == contents
      and not destination.was_new_file
      and last is_same_file(destination.file, destination.new_file) returned false
  }

  claim before Snapshot.replace_if_unchanged(snapshot, to, written, _) {
    to == destination.file.path()
      and written == contents
      and snapshot.bytes is some(held)
      and held == original.bytes
  }

  path = destination.file.path()
  if destination.was_new_file or is_same_file(destination.file, destination.new_file) {
    Snapshot { bytes: copy original.bytes }.replace_if_unchanged(path, contents)
  } else {
    io.save(path, contents)
  }
}
