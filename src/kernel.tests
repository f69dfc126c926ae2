import random
import ./plain
import ./samples
import ./task_file

type Event =
  | start(task: Size, time: Micros)
  | finish(task: Size, time: Micros)
  | miss(task: Size, job: Size)

// A job that finishes late misses then, and one that's overdue misses when the run ends.
fn events_of(tasks: [Task], end: Micros) -> List<Event> {
  var kernel = Kernel(tasks, end), events = List<Event>()
  while kernel.next_turn() is some(turn) {
    if turn.start is some(time) { events.push(:start(turn.task, time)) }
    if turn.finish is some(time) { events.push(:finish(turn.task, time)) }
    if turn.late_job is some(job) { events.push(:miss(turn.task, job)) }
  }

  for task, jobs in kernel.missed_jobs() {
    for job in jobs.iter() { events.push_unique(:miss(task, job)) }
  }

  events
}

fn run_text(text: Str, end: Micros) -> List<Event> { events_of(task_file.parse(text).tasks, end) }

test "an urgent job preempts another, which resumes without starting again" {
  text = """
    task low  period=20us run=5us priority=1
    task high period=20us run=2us priority=2 offset=3us
    """
  expect run_text(text, 20) == [:start(0, 0), :start(1, 3), :finish(1, 5), :finish(0, 7)]
}

test "equal priorities run in order of release, and don't preempt each other" {
  text = """
    task a period=20us run=2us priority=1 offset=2us
    task b period=20us run=2us priority=1 offset=1us
    task c period=20us run=3us priority=1
    """
  expect run_text(text, 20)
    == [:start(2, 0), :finish(2, 3), :start(1, 3), :finish(1, 5), :start(0, 5), :finish(0, 7)]
}

test "finishing on the deadline meets it" {
  expect run_text("task a period=4us run=4us priority=1", 4) == [:start(0, 0), :finish(0, 4)]
}

test "a late job runs to its end, and one that's overdue when the run ends has missed too" {
  expect run_text("task a period=4us run=5us priority=1", 8)
    == [:start(0, 0), :finish(0, 5), :miss(0, 0), :start(0, 5), :miss(0, 1)]
}

test "a run with no tasks has no events" { expect run_text("", 100).is_empty() }

fn expect_plain_schedule(tasks: [Task], end: Micros) {
  jobs = plain.schedule(tasks, end)
  var timed = List<(Int, Event)>()
  for job in jobs {
    // A finish comes before a start at the same time.
    if job.start is some(time) { timed.push((2 * time + 1, :start(job.task, time))) }
    if job.finish is some(time) { timed.push((2 * time, :finish(job.task, time))) }
  }

  events = events_of(tasks, end)
  expect events.filter(event => event is not :miss(_, _))
    == timed.sorted_by(entry => entry.0).map(entry => entry.1)

  var missed = List<(Int, Int)>()
  for event in events {
    if event is :miss(task, job) { missed.push((task, job)) }
  }

  expect missed.sorted() == plain.misses(tasks, jobs, end)
}

test "it agrees with a kernel that steps a microsecond at a time" (seed: u64, end: u8) {
  expect_plain_schedule(samples.random_set(seed).tasks, end)
}

test "it agrees when there are more tasks than a word has bits" {
  lines = List.filled_by(
    150,
    i => "task t{i} period={100 + 50 * (i % 4)}us run=1us priority={i * 7 % 40} offset={i % 3}us",
  )
  expect_plain_schedule(task_file.parse(lines.join("\n")).tasks, 700)
}

test "it agrees when many tasks share a few priorities and cadences" (seed: u64, end: u8) {
  var rng = random.new(seed)
  lines = List.filled_by(2 + rng.below(14), i => {
    cadence = "period={8 * (1 + rng.below(3))}us offset={[0, 0, 3, 16][rng.below(4)]}us"
    "task t{i} {cadence} run={1 + rng.below(2)}us priority={rng.below(3)}"
  })

  expect_plain_schedule(task_file.parse(lines.join("\n")).tasks, end)
}
