// Makes the recommended swaps in a copy of a task file.
import ./priority_swap { Swap, is_swapped }
import ./task_file { Change }
import ./task_set { TaskSet }

// Only this module can put a copy together with what's said about it.
pub type SavedText {
  pub readonly text: Text,
  pub readonly set: TaskSet,           // What the copy is read as.
  pub readonly changes: List<Change>,  // How it differs from the original.
}

// `set` is what `text` was read as.
pub fn SavedText.new(text: Str, set: TaskSet, swaps: [Swap]) -> SavedText {
  // The copy reads as the set with just these swaps made in order.
  claim task_file.parse(result.text) returns read_as and read_as == result.set
  claim is_swapped(set, swaps, result.set)

  // The changes are all that's written, and they're exactly the priorities that differ.
  claim result.text == task_file.with_changes(text, result.changes)
  claim lists_changes(result.changes, set, result.set)
  claim if swaps.is_empty() { result.text == text }

  var swapped = copy set
  for at, swap in swaps {
    invariant is_swapped(set, swaps[..at], swapped)

    swapped = swap.apply(swapped)
  }

  changes = changes_between(set, swapped)
  edited = task_file.with_changes(text, changes)

  // The copy may replace the only original, so it's read back first.
  read_back = task_file.parse(edited) catch _ { panic("the copy is a task file") }
  if read_back != swapped { panic("the copy has just the swaps made") }
  SavedText { text: edited, set: swapped, changes }
}

// Each task whose priority differs is listed once, in the set's order, and no other is.
spec fn lists_changes(changes: [Change], before: TaskSet, after: TaskSet) -> Bool {
  before.tasks.size == after.tasks.size
    and (every at in 1..changes.size { changes[at - 1].task < changes[at].task })
    and (every change in changes {
      change.task < before.tasks.size
        and change.from == before.tasks[change.task].priority
        and change.to == after.tasks[change.task].priority
        and change.from != change.to
    })
    and every position, task in before.tasks {
      task.priority == after.tasks[position].priority
        or any change in changes { change.task == position }
    }
}

fn changes_between(before: TaskSet, after: TaskSet) -> List<Change> {
  require before.tasks.size == after.tasks.size
  claim lists_changes(result, before, after)

  var changes = List<Change>()
  for position, task in before.tasks {
    to = after.tasks[position].priority
    if to != task.priority {
      changes.push(Change { task: position, from: task.priority, to })
    }
  }

  changes
}
