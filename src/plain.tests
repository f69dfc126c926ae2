// A slow and obvious version of the simulation, which shares no logic with the real one.
import ./task_set { Task }

pub data Job { task: Size, number: Size, release: Int, done: Int = 0, start: Int?, finish: Int? }

// Steps through the run a microsecond at a time, and returns every job that was released.
pub fn schedule(tasks: [Task], end: Int) -> List<Job> {
  var jobs = List<Job>(), waiting = List<Size>()
  for now in 0..end {
    for position, task in tasks {
      if now >= task.offset and (now - task.offset) % task.period == 0 {
        number = (now - task.offset) / task.period
        waiting.push(jobs.size)
        jobs.push(Job { task: position, number, release: now, start: none, finish: none })
      }
    }

    chosen = waiting.min_by(at => (-tasks[jobs[at].task].priority, jobs[at].release, jobs[at].task))
      else continue
    edit job = jobs[chosen]
    if job.done == 0 { job.start = now }
    job.done += 1
    if job.done == tasks[job.task].run {
      job.finish = now + 1
      waiting.retain(at => at != chosen)
    }
  }

  jobs
}

// Returns the task and number of each job that was unfinished when its deadline came, in order.
pub fn misses(tasks: [Task], jobs: [Job], end: Int) -> List<(Int, Int)> {
  var missed = List<(Int, Int)>()
  for job in jobs {
    due = job.release + tasks[job.task].deadline
    is_met = job.finish is some(time) and time <= due
    if due <= end and not is_met { missed.push((job.task, job.number)) }
  }

  missed.sorted()
}
