// Says what a preemptive kernel with fixed priorities does, a microsecond at a time. Only claims
// use this, and it never runs. A task is named by its position in the list.
import ./micros { Micros }
import ./task_set { Task }

// A task's oldest unfinished job, and the processor time that it has had.
pub spec data Progress { job: Int = 0, done: Int = 0 }

pub spec type Event =
  | start(task: Int, time: Micros)  // A job runs for the first time. Resuming isn't an event.
  | finish(task: Int, time: Micros)

pub spec fn released_at(task: Task, job: Int) -> Int { task.offset + job * task.period }

// True if the chosen task has a job ready, and every task gives way to it.
pub spec fn is_most_urgent(tasks: [Task], jobs: [Progress], time: Int, chosen: Int) -> Bool {
  0 <= chosen < tasks.size
    and jobs.size == tasks.size
    and released_at(tasks[chosen], jobs[chosen].job) <= time
    and every other in 0..tasks.size { gives_way(tasks, jobs, time, other, chosen) }
}

// A higher priority wins, then the job that was released first, and then the task listed first.
pub spec fn gives_way(tasks: [Task], jobs: [Progress], time: Int, other: Int, chosen: Int) -> Bool {
  require jobs.size == tasks.size, 0 <= other < tasks.size, 0 <= chosen < tasks.size

  release = released_at(tasks[other], jobs[other].job)
  chosen_release = released_at(tasks[chosen], jobs[chosen].job)
  if release > time {
    true
  } else if tasks[other].priority != tasks[chosen].priority {
    tasks[other].priority < tasks[chosen].priority
  } else if release != chosen_release {
    release > chosen_release
  } else {
    other >= chosen
  }
}

// The task that has the processor from `time` to `time + 1`, or none if no job is ready.
pub spec fn running(tasks: [Task], jobs: [Progress], time: Int) -> Int? {
  opaque

  claim if result is some(task) { is_most_urgent(tasks, jobs, time, task) }
  claim every task in 0..tasks.size {
    if is_most_urgent(tasks, jobs, time, task) { result == task }
  }

  range_list(0, tasks.size).find_where(task => is_most_urgent(tasks, jobs, time, task))
}

// How far each task has got by `time`.
pub spec fn progress(tasks: [Task], time: Int) -> [Progress] {
  claim result.size == tasks.size

  if time <= 0 { return tasks.map(_ => Progress {}) }
  jobs = progress(tasks, time - 1)
  task = running(tasks, jobs, time - 1) else return jobs
  jobs.with_item_at(task, after_work(tasks[task], jobs[task], 1))
}

pub spec fn after_work(task: Task, before: Progress, work: Int) -> Progress {
  if before.done + work == task.run {
    Progress { job: before.job + 1 }
  } else {
    Progress { ..before, done: before.done + work }
  }
}

// Every start and finish in a run that ends at `time`, in order.
pub spec fn events(tasks: [Task], time: Micros) -> [Event] {
  if time == 0 { return [] }
  jobs = progress(tasks, time - 1)
  task = running(tasks, jobs, time - 1) else return events(tasks, time - 1)
  events(tasks, time - 1) + events_in(tasks[task], task, jobs[task], time - 1, time)
}

// What happens while one job has the processor.
pub spec fn events_in(
  task: Task,
  position: Int,
  before: Progress,
  from: Micros,
  until: Micros,
) -> [Event] {
  starts: [Event] = if before.done == 0 { [:start(position, from)] } else { [] }
  if before.done + (until - from) == task.run {
    starts + [:finish(position, until)]
  } else {
    starts
  }
}

pub spec fn due_at(task: Task, job: Int) -> Int { released_at(task, job) + task.deadline }

// True if the job is still unfinished when its deadline comes.
pub spec fn is_late(tasks: [Task], task: Int, job: Int) -> Bool {
  0 <= task < tasks.size and job >= 0 and progress(tasks, due_at(tasks[task], job))[task].job <= job
}

// True if a run that ends at `end` sees the job miss its deadline.
pub spec fn is_missed(tasks: [Task], end: Int, task: Int, job: Int) -> Bool {
  is_late(tasks, task, job) and due_at(tasks[task], job) <= end
}

proof fn jobs_stay_finished(tasks: [Task], task: Int, earlier: Int, later: Int) {
  require 0 <= task < tasks.size, earlier <= later
  decreases later - earlier
  claim progress(tasks, earlier)[task].job <= progress(tasks, later)[task].job

  if earlier < later { jobs_stay_finished(tasks, task, earlier, later - 1) }
}

// A job that's finished by `time` was late only if its deadline has passed, and one that isn't is
// late if its deadline has come.
pub proof fn late_by(tasks: [Task], task: Int, job: Int, time: Int) {
  require 0 <= task < tasks.size

  spec due = due_at(tasks[task], job)
  claim if job < progress(tasks, time)[task].job and due >= time { not is_late(tasks, task, job) }
  claim if job >= max(progress(tasks, time)[task].job, 0) and due <= time {
    is_late(tasks, task, job)
  }

  jobs_stay_finished(tasks, task, min(due, time), max(due, time))
}

// Nothing happens while no job is ready.
pub proof fn idle_until(tasks: [Task], from: Micros, until: Micros) {
  require from <= until
  require every at, task in tasks { released_at(task, progress(tasks, from)[at].job) >= until }
  decreases until - from
  claim progress(tasks, until) == progress(tasks, from)
  claim events(tasks, until) == events(tasks, from)

  if from < until { idle_until(tasks, from, until - 1) }
}

// The most urgent job keeps the processor until it finishes or another becomes ready.
pub proof fn runs_until(tasks: [Task], task: Int, from: Micros, until: Micros) {
  spec jobs = progress(tasks, from)

  require from < until, is_most_urgent(tasks, jobs, from, task)
  require jobs[task].done >= 0 and jobs[task].done + (until - from) <= tasks[task].run
  require every at, other in tasks { not (from < released_at(other, jobs[at].job) < until) }
  decreases until - from

  claim progress(tasks, until)
    == jobs.with_item_at(task, after_work(tasks[task], jobs[task], until - from))
  claim events(tasks, until)
    == events(tasks, from) + events_in(tasks[task], task, jobs[task], from, until)

  if from + 1 < until {
    runs_until(tasks, task, from, until - 1)
    prove is_most_urgent(tasks, progress(tasks, until - 1), until - 1, task)
  }
}
