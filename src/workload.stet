// What can be told about a task set without running it: its load, and how long a run it needs.
import big { Integer }
import ./micros { Span }
import ./schedule
import ./task_set { Task, TaskSet }

// The share of the processor that the tasks ask for, as an exact fraction.
data Load { work: Integer, time: Integer }

fn load(set: TaskSet) -> Load {
  var work = Integer.from_int(0), time = Integer.from_int(1)
  for task in set.tasks {
    work = work.mul_int(task.period).add(time.mul_int(task.run))
    time = time.mul_int(task.period)
  }

  Load { work, time }
}

// An overloaded set is sure to miss a deadline, though perhaps only after the run has ended.
pub fn is_overloaded(set: TaskSet) -> Bool {
  Load { work, time } = load(set)
  work.compare(time) > 0
}

pub fn load_percent(set: TaskSet) -> F64 {
  Load { work, time } = load(set)
  work.mul_int(100).divide_to_float(time) else panic("a period is at least 1us")
}

// Returns how many jobs the set releases before `end`.
pub fn job_count(set: TaskSet, end: Span) -> i128 {
  set.tasks.sum(task => i128(jobs_of(task, end)))
}

fn jobs_of(task: Task, end: Span) -> Size {
  claim every job: Size { (job < result) == (schedule.released_at(task, job) < end) }

  if end <= task.offset { 0 } else { (end - task.offset).ceil_div(task.period) }
}

// Returns a length of run that shows every age and reaction that the set will ever have, if only
// `late_tasks` miss deadlines. It's none if that's longer than any run can be, or if the set is
// overloaded, since its backlog then grows for ever.
pub fn full_length(set: TaskSet, late_tasks: [Size] = []) -> Span? {
  if is_overloaded(set) { return none }
  length_for(set, try hyperperiod(set), late_tasks)
}

// True if the whole pattern of releases comes round three times after every task has begun.
pub spec fn covers_three_cycles(set: TaskSet, end: Int) -> Bool {
  any cycle in 1..=end {
    every task in set.tasks { cycle % task.period == 0 and task.offset + 3 * cycle <= end }
  }
}

// It's none if that's longer than any run can be.
pub fn default_length(set: TaskSet) -> Span? {
  claim if result is some(length) { covers_three_cycles(set, length) }

  length_for(set, try hyperperiod(set), [])
}

// Once every task has begun, the schedule settles within one cycle. The second has every kind of
// sample, and the third has the next one to get through. That then needs time to cross its chain.
// The offset counts twice, so that a chain that stops for good outwaits any pause before it.
fn length_for(set: TaskSet, cycle: Span, late_tasks: [Size]) -> Span? {
  last_offset = set.tasks.map(task => task.offset).max() else 0
  crossings = set.chains.map(chain => {
    chain.tasks.sum(task => {
      // Without an overload, even a late job finishes within a cycle of its release.
      response = if late_tasks.has(task) { cycle } else { set.tasks[task].deadline }
      i128(set.tasks[task].period + response)
    })
  })

  Span.of(try Int.of(2 * last_offset + 3 * cycle + (crossings.max() else 0)))
}

// Returns the time after which the releases repeat, which is the periods' least common multiple.
fn hyperperiod(set: TaskSet) -> Span? {
  claim if result is some(cycle) {
    every task in set.tasks { cycle % task.period == 0 }
  }

  var multiple: Span = 1
  for done, task in set.tasks {
    invariant every earlier in set.tasks[..done] { multiple % earlier.period == 0 }

    multiple = try Span.of(try (multiple / multiple.gcd(task.period)).checked_mul(task.period))
  }

  multiple
}
