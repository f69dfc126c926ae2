// A preemptive kernel with fixed priorities, on one processor.
//
// It jumps from one release or finish to the next, so a run's cost depends on how many jobs it has
// and not on how long they take. Its claims tie it to schedule.stet, which takes every microsecond.
import bitset { BitSet }
import ./micros { Micros, Span }
import ./peers { Peers }
import ./schedule { Progress, events, is_late, is_missed, is_most_urgent, progress, released_at }
import ./task_set { Task }
import ./timers { Cadence, Timers, is_next_release, is_quiet, is_release }

// A stretch of time in which one job has the processor. A task is named by its position in the list
// that the kernel was given.
pub data Turn {
  task: Size,
  start: Micros?,          // It's none if the job is resuming.
  finish: Micros? = none,  // It's none if the job has work left.
  late_job: Size? = none,  // The job's number, if it finished after its deadline.
}

pub spec fn Turn.events(self) -> [schedule.Event] {
  starts: [schedule.Event] = if @start is some(time) { [:start(@task, time)] } else { [] }
  if @finish is some(time) { starts + [:finish(@task, time)] } else { starts }
}

// A task's oldest unfinished job, which may not have been released yet. Later jobs wait behind it,
// so a backlog takes no memory.
type Control {
  task: Size,
  period: Span,
  run: Span,
  deadline: Span,
  level: Size?,  // Its place in `levels`, or none if no other task has its priority.
  job: Size = 0,
  release: Int,
  work_left: Int,
}

// The tasks that share a priority. They have the ranks from `start` on.
type Level { start: Size, peers: Peers }

// A task's rank is its position in `controls`, where the most urgent comes first.
pub type Kernel {
  controls: List<Control>,
  levels: List<Level>,
  ready: BitSet,
  timers: Timers,
  missed: List<BitSet>,  // For each task, the numbers of the jobs that have finished late.
  pub readonly now: Micros = 0,
  horizon: Micros = 0,  // The next release, or the end if that's sooner.
  pub readonly end: Micros,
  pub readonly tasks: ProofOnly<List<Task>>,
  order: ProofOnly<List<Size>>,  // The task at each rank.
}
  claim @now <= @horizon <= @end and @timers.horizon == @horizon
  claim is_ranking(@order, @tasks)
  claim @controls.size == @order.size and @timers.cadences.size == @order.size
  claim every rank, control in @controls {
    control.task == @order[rank]
      and is_set_up(control, @tasks)
      and @timers.cadences[rank] == cadence_of(@tasks[control.task])
  }

  // Tasks that share a priority are in one level, which knows each one's oldest unfinished job.
  claim every rank, control in @controls { is_placed(control, rank, @levels, @order, @tasks) }
  claim every at, level in @levels {
    level.stop() <= @controls.size and every rank in level.start..level.stop() {
      is_member(@controls[rank], rank, at, level, @tasks)
    }
  }

  // Each task has got just as far as it does in the schedule.
  claim every control in @controls { is_at(control, @tasks, @now) }

  // The ready jobs are those that have been released, and the others wait for their timers.
  claim every rank: Int {
    if @ready.has(rank) { 0 <= rank < @controls.size }
  }
  claim every rank, control in @controls {
    cadence = @timers.cadences[rank]
    is_release(cadence, control.release)
      and is_quiet(cadence, @now + 1, @horizon)
      and if @ready.has(rank) {
        control.release <= @now
      } else {
        is_next_release(cadence, @horizon, control.release)
      }
  }

  // It has recorded just the finished jobs that were late.
  claim @missed.size == @tasks.size
  claim every control in @controls {
    every job: Int {
      @missed[control.task].has(job) == (job < control.job and is_late(@tasks, control.task, job))
    }
  }

// Sets up a run of the tasks from time 0 until `end`.
pub fn Kernel.new(tasks: [Task], end: Micros) -> Kernel {
  claim result.tasks == tasks and result.now == 0 and result.end == end

  order = ranking(tasks)
  cadences = order.map(position => cadence_of(tasks[position]))
  var controls = List<Control>(), levels = List<Level>()
  while controls.size < order.size {
    invariant controls.size <= order.size
    invariant every rank, control in controls {
      control == Control(tasks, order[rank], control.level)
    }

    invariant every rank, control in controls { is_placed(control, rank, levels, order, tasks) }
    invariant every at, level in levels {
      level.stop() <= controls.size and every rank in level.start..level.stop() {
        is_member(controls[rank], rank, at, level, tasks)
      }
    }

    invariant controls.size == 0
      or controls.size == order.size
      or tasks[order[controls.size - 1]].priority > tasks[order[controls.size]].priority

    start = controls.size
    priority = tasks[order[start]].priority
    stop = order.partition_point(other => tasks[other].priority >= priority)
    level: Size? = if stop - start > 1 { levels.size } else { none }
    if level is not none {
      levels.push(Level { start, peers: Peers(cadences[start..stop]) })
    }

    controls += order[start..stop].map(position => Control(tasks, position, level))
  }

  Kernel {
    controls,
    levels,
    ready: BitSet.new(),
    timers: Timers(cadences),
    missed: List.filled(tasks.size, BitSet.new()),
    end,
    tasks: proof_only(tasks),
    order: proof_only(order),
  }
}

fn Control.new(tasks: [Task], position: Size, level: Size?) -> Control {
  task = tasks[position]
  Control {
    task: position,
    period: task.period,
    run: task.run,
    deadline: task.deadline,
    level,
    release: task.offset,
    work_left: task.run,
  }
}

fn ranking(tasks: [Task]) -> List<Size> {
  claim is_ranking(result, tasks)

  var order: List<Size> = List.filled_by(tasks.size, task => task)
  order.sort_with((a, b) => tasks[a].priority > tasks[b].priority)
  order
}

fn cadence_of(task: Task) -> Cadence { Cadence { period: task.period, offset: task.offset } }

// Runs the next job for as long as it can. Returns none when the run has ended.
pub inline fn Kernel.next_turn(edit self) -> Turn? {
  claim @tasks == old @tasks and @end == old @end

  // The turns have exactly the schedule's starts and finishes, in order, and go on until the end.
  claim if result is some(turn) {
    events(@tasks, @now) == events(@tasks, old @now) + turn.events()
  } else {
    events(@tasks, @now) == events(@tasks, old @now) and @now == @end
  }

  claim if result is some(turn) and turn.late_job is some(job) {
    is_missed(@tasks, @end, turn.task, job)
  }

  while @now < @end {
    if @now == @horizon { @release() }
    if @most_urgent() is some(rank) { return @dispatch(rank) }
    @idle()
  }

  none
}

inline fn Kernel.release(edit self) {
  proved require @now == @horizon < @end
  claim @now < @horizon
  claim @tasks == old @tasks and @end == old @end and @now == old @now

  @horizon = @timers.release(@now, @end, edit @ready)
}

inline fn Kernel.idle(edit self) {
  proved require every rank: Int { not @ready.has(rank) }
  claim @tasks == old @tasks and @end == old @end
  claim events(@tasks, @now) == events(@tasks, old @now)

  proof schedule.idle_until(@tasks, @now, @horizon)
  @now = @horizon
}

// Runs a job until it finishes, or until the horizon, when another may preempt it.
inline fn Kernel.dispatch(edit self, rank: Size) -> Turn {
  proved require @now < @horizon and @ready.has(rank)
  proved require is_most_urgent(@tasks, progress(@tasks, @now), @now, @order[rank])
  proved require @leads_its_level(rank)
  claim @tasks == old @tasks and @end == old @end
  claim events(@tasks, @now) == events(@tasks, old @now) + result.events()
  claim if result.late_job is some(job) { is_missed(@tasks, @end, result.task, job) }

  // The schedule runs this job throughout the turn. It's unfinished a microsecond before the turn
  // ends, which settles whether it's late.
  spec was = @controls[rank]
  spec until = min(@now + was.work_left, @horizon)
  proof schedule.runs_until(@tasks, was.task, @now, until)
  proof timers.following_release(@timers.cadences[rank], was.release)
  proof if @now + 1 < until { schedule.runs_until(@tasks, was.task, @now, until - 1) }
  proof schedule.late_by(@tasks, was.task, was.job, until - 1)
  proof schedule.late_by(@tasks, was.task, was.job, until)
  edit control = @controls[rank]
  var turn = Turn {
    task: control.task,
    start: if control.work_left == control.run { @now } else { none },
  }

  if control.work_left > @horizon - @now {
    control.work_left -= @horizon - @now
    @now = @horizon
    return turn
  }

  @now += control.work_left
  turn.finish = @now
  if @now > control.release + control.deadline {
    turn.late_job = control.job
    @missed[control.task].add(control.job)
  }

  if control.level is some(at) {
    edit level = @levels[at]
    level.peers.advance(rank - level.start)
  }

  control.job += 1
  control.release += control.period
  control.work_left = control.run
  if control.release > @now { @ready.remove(rank) }
  turn
}

// Among equal priorities, the job that was released first wins, and then the task listed first. So
// a job is never preempted by one of its own priority.
inline fn Kernel.most_urgent(self) -> Size? {
  proved require @now < @horizon
  claim if result is some(rank) {
    @ready.has(rank)
      and @leads_its_level(rank)
      and is_most_urgent(@tasks, progress(@tasks, @now), @now, @order[rank])
  } else {
    every rank: Int { not @ready.has(rank) }
  }

  first = try @ready.first_from(0)
  best: Size = if @controls[first].level is some(level) {
    @levels[level].start + @levels[level].peers.first()
  } else {
    first
  }

  prove every rank, task in @order {
    schedule.gives_way(@tasks, progress(@tasks, @now), @now, task, @order[best])
  } by {
    cases @ready.has(rank), @tasks[task].priority == @tasks[@order[first]].priority
  }

  best
}

spec fn Kernel.leads_its_level(self, rank: Size) -> Bool {
  at = @controls.get(rank)?.level else return true
  @levels.get(at) is some(level) and peers.is_first(level.peers.releases, rank - level.start)
}

// Returns, for each task, the numbers of the jobs that finished late or are overdue.
pub fn Kernel.missed_jobs(self) -> List<BitSet> {
  proved require @now == @end
  claim result.size == @tasks.size
  claim every task, jobs in result {
    every job: Int { jobs.has(job) == is_missed(@tasks, @end, task, job) }
  }

  var missed = copy @missed
  for rank, control in @controls {
    invariant every other, task in @order {
      every job: Int {
        missed[task].has(job)
          == if other < rank { is_missed(@tasks, @end, task, job) } else { @missed[task].has(job) }
      }
    }

    add_overdue(edit missed[control.task], control, @end, @tasks)
  }

  missed
}

fn add_overdue(edit missed: BitSet, control: Control, end: Micros, tasks: ProofOnly<List<Task>>) {
  proved require is_at(control, tasks, end)
  proved require control.period == tasks[control.task].period
    and control.deadline == tasks[control.task].deadline
  proved require every job: Int {
    missed.has(job) == (job < control.job and is_late(tasks, control.task, job))
  }

  claim every job: Int { missed.has(job) == is_missed(tasks, end, control.task, job) }

  prove every job: Int {
    is_missed(tasks, end, control.task, job)
      == if job < control.job {
        is_late(tasks, control.task, job)
      } else {
        schedule.due_at(tasks[control.task], job) <= end
      }
  } by {
    schedule.late_by(tasks, control.task, job, end)
  }

  var job = control.job, due = control.release + control.deadline
  while due <= end {
    invariant job >= control.job and due == schedule.due_at(tasks[control.task], job)
    invariant every other: Int {
      missed.has(other) == (other < job and is_missed(tasks, end, control.task, other))
    }

    missed.add(job)
    job += 1
    due += control.period
  }
}

// It has every task once, by falling priority and then in the order that they're listed.
spec fn is_ranking(order: [Size], tasks: [Task]) -> Bool {
  order.size == tasks.size
    and (every task in order { task < tasks.size })
    and (every task in 0..tasks.size {
      any listed in order { listed == task }
    })
    and every rank, task in order {
      every earlier in 0..rank {
        tasks[order[earlier]].priority > tasks[task].priority
          or (tasks[order[earlier]].priority == tasks[task].priority and order[earlier] < task)
      }
    }
}

spec fn is_set_up(control: Control, tasks: [Task]) -> Bool {
  task = tasks.get(control.task) else return false
  control.period == task.period and control.run == task.run and control.deadline == task.deadline
}

// A task's level has just the ranks that share its priority. If it has no level, no other does.
spec fn is_placed(
  control: Control,
  rank: Int,
  levels: [Level],
  order: [Size],
  tasks: [Task],
) -> Bool {
  at = control.level else return spans_priority(rank, rank + 1, control.task, order, tasks)
  levels.get(at) is some(level)
    and spans_priority(level.start, level.stop(), control.task, order, tasks)
}

spec fn spans_priority(start: Int, stop: Int, task: Size, order: [Size], tasks: [Task]) -> Bool {
  task < tasks.size and stop <= order.size and every rank, other in order {
    other < tasks.size and (start <= rank < stop) == (tasks[other].priority == tasks[task].priority)
  }
}

spec fn Level.stop(self) -> Int { @start + @peers.releases.size }

spec fn is_member(control: Control, rank: Int, at: Int, level: Level, tasks: [Task]) -> Bool {
  control.level == at
    and level.peers.releases.get(rank - level.start) == control.release
    and tasks.get(control.task) is some(task)
    and level.peers.cadences.get(rank - level.start) == cadence_of(task)
}

spec fn is_at(control: Control, tasks: [Task], time: Int) -> Bool {
  task = tasks.get(control.task) else return false
  progress(tasks, time)[control.task]
      == Progress { job: control.job, done: task.run - control.work_left }
    and 1 <= control.work_left <= task.run
    and control.release == released_at(task, control.job)
}
