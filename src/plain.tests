// A slow and obvious version of the simulation, which shares no logic with the real one.
import ./task_set { Chain, Task }

pub data Job { task: Size, number: Size, release: Int, done: Int = 0, start: Int?, finish: Int? }

// Steps through the run a microsecond at a time, and returns every job that was released.
pub fn schedule(tasks: [Task], end: Int) -> List<Job> {
  var jobs = List<Job>(), waiting = List<Size>()
  for now in 0..end {
    for position, task in tasks {
      if now >= task.offset and (now - task.offset) % task.period == 0 {
        number = (now - task.offset) / task.period
        waiting.push(jobs.size)
        jobs.push(Job { task: position, number, release: now, start: none, finish: none })
      }
    }

    chosen = waiting.min_by(at => (-tasks[jobs[at].task].priority, jobs[at].release, jobs[at].task))
      else continue
    edit job = jobs[chosen]
    if job.done == 0 { job.start = now }
    job.done += 1
    if job.done == tasks[job.task].run {
      job.finish = now + 1
      waiting.retain(at => at != chosen)
    }
  }

  jobs
}

// Returns the task and number of each job that was unfinished when its deadline came, in order.
pub fn misses(tasks: [Task], jobs: [Job], end: Int) -> List<(Int, Int)> {
  var missed = List<(Int, Int)>()
  for job in jobs {
    due = job.release + tasks[job.task].deadline
    is_met = job.finish is some(time) and time <= due
    if due <= end and not is_met { missed.push((job.task, job.number)) }
  }

  missed.sorted()
}

// Walks backward from a job at one stage of a chain, each time to the job that last wrote what it
// read. Returns the jobs from the one that took the sample to this one, or none if the walk fails.
pub fn ancestry(tasks: [Task], jobs: [Job], chain: Chain, stage: Size, job: Job) -> List<Job>? {
  read_time = try job.start
  if job.task != chain.tasks[stage] { return none }
  if stage == 0 { return [job] }
  writer = try last_writer(tasks, jobs, chain, stage - 1, read_time)
  var path = try ancestry(tasks, jobs, chain, stage - 1, writer)
  path.push(job)
  path
}

// Returns the job whose value is in the buffer after a stage at the given time.
fn last_writer(tasks: [Task], jobs: [Job], chain: Chain, stage: Size, time: Int) -> Job? {
  written = tasks[chain.tasks[stage]].writes
  buffer = try tasks[chain.tasks[stage + 1]].reads.filter(name => written.has(name)).first()
  jobs
    .filter(
      job => job.finish is some(finish) and finish <= time and tasks[job.task].writes.has(buffer)
    )
    .max_by(job => job.finish else 0)
}

fn sample_of(tasks: [Task], jobs: [Job], chain: Chain, stage: Size, job: Job) -> Int? {
  (try ancestry(tasks, jobs, chain, stage, job))[0].start
}

// Returns the sample's time and the output's time, for each of a chain's outputs.
pub fn outputs(tasks: [Task], jobs: [Job], chain: Chain) -> List<(Int, Int)> {
  last = chain.tasks.size - 1
  jobs.filter_map(job => (try sample_of(tasks, jobs, chain, last, job), try job.finish))
}

// Pairs each sample that reached the output with the first output that has a newer one.
pub fn reactions(all_outputs: [(Int, Int)]) -> List<(Int, Int)> {
  all_outputs.filter_map(((sample, _)) => {
    (sample, (try all_outputs.first_where(later => later.0 > sample)).1)
  })
}

// Counts the samples that were written after a stage, were never read, and are no longer there.
pub fn overwritten_unread(tasks: [Task], jobs: [Job], chain: Chain, stage: Size, end: Int) -> Int {
  survivor = last_writer(tasks, jobs, chain, stage, end) else return 0
  var lost = Set<Int>()
  for job in jobs {
    if job.finish is not none and sample_of(tasks, jobs, chain, stage, job) is some(sample) {
      lost.add(sample)
    }
  }

  for job in jobs {
    if sample_of(tasks, jobs, chain, stage + 1, job) is some(sample) { lost.swap_remove(sample) }
  }

  if sample_of(tasks, jobs, chain, stage, survivor) is some(sample) { lost.swap_remove(sample) }
  lost.size
}
