// What it means to swap two tasks' priorities, once or several times in a row.
import ./task_set { Task, TaskSet }

// Two tasks that exchange their priorities.
pub data Swap { first: Size, second: Size }

// Of two swaps that do as well, the one whose tasks are listed first comes first.
Swap is Ordered

pub fn Swap.apply(self, set: TaskSet) -> TaskSet {
  // The two priorities change places, and nothing else changes.
  claim result.chains == set.chains and result.tasks.size == set.tasks.size
  claim every position, task in set.tasks {
    source = if position == @first {
      @second
    } else if position == @second {
      @first
    } else {
      position
    }

    result.tasks[position] == Task { ..task, priority: set.tasks[source].priority }
  }

  var swapped = copy set
  swapped.tasks[@first].priority = set.tasks[@second].priority
  swapped.tasks[@second].priority = set.tasks[@first].priority
  swapped
}

// How far apart the two priorities are.
pub fn Swap.distance(self, set: TaskSet) -> i128 {
  (i128(set.tasks[@first].priority) - set.tasks[@second].priority).abs()
}

// The two sets differ only in their priorities, which have moved as the swaps say.
pub spec fn is_swapped(set: TaskSet, swaps: [Swap], swapped: TaskSet) -> Bool {
  swapped.chains == set.chains
    and swapped.tasks.size == set.tasks.size
    and every position, task in set.tasks {
      priority_after(set, swaps, position) is some(priority)
        and swapped.tasks[position] == Task { ..task, priority }
    }
}

spec fn priority_after(set: TaskSet, swaps: [Swap], position: Size) -> Int? {
  last = swaps.last() else return set.tasks.get(position)?.priority
  source = if position == last.first {
    last.second
  } else if position == last.second {
    last.first
  } else {
    position
  }

  priority_after(set, swaps[..swaps.size - 1], source)
}
