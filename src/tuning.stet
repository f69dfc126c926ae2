// Makes the recommended swaps in a copy of a task file.
import ./advice { Swap }
import ./comparison { Version }
import ./task_file { Change }
import ./task_set { TaskSet }

// Only this module can put a copy together with what's said about it.
pub type Tuned {
  pub readonly text: Text,
  pub readonly set: TaskSet,           // What the copy is read as.
  pub readonly changes: List<Change>,  // How it differs from the original.
}

// `set` is what `text` was read as.
pub fn Tuned.new(text: Str, set: TaskSet, swaps: [Swap]) -> Tuned {
  var swapped = copy set
  for swap in swaps { swapped = swap.apply(swapped) }

  changes = changes_between(set, swapped)
  tuned = task_file.with_changes(text, changes)

  // The copy may replace the only original, so it's read back first.
  read_back = task_file.parse(tuned) catch _ { panic("the copy is a task file") }
  if read_back != swapped { panic("the copy has just the swaps made") }
  Tuned { text: tuned, set: swapped, changes }
}

// Single swaps are each approved alone, so together they can make a job late. `base` is the run of
// the original.
pub fn Tuned.adds_a_miss(self, base: Version) -> Bool {
  not @changes.is_empty() and advice.adds_a_miss(base, Version(@set, base.outcome.end))
}

fn changes_between(before: TaskSet, after: TaskSet) -> List<Change> {
  var changes = List<Change>()
  for position, task in before.tasks {
    to = after.tasks[position].priority
    if to != task.priority {
      changes.push(Change { task: position, from: task.priority, to })
    }
  }

  changes
}
