// A preemptive kernel with fixed priorities, on one processor.
//
// It jumps from one release or finish to the next, so a run's cost depends on how many jobs it has
// and not on how long they take.
import bitset { BitSet }
import ./micros { Micros, Span }
import ./task_set { Task }
import ./timers { Cadence, Timers }

// A stretch of time in which one job has the processor. A task is named by its position in the list
// that the kernel was given.
pub data Turn {
  task: Size,
  start: Micros?,          // It's none if the job is resuming.
  finish: Micros? = none,  // It's none if the job has work left.
  late_job: Size? = none,  // The job's number, if it finished after its deadline.
}

// A task's oldest unfinished job, which may not have been released yet. Later jobs wait behind it,
// so a backlog takes no memory.
type Control {
  task: Size,
  period: Span,
  run: Span,
  deadline: Span,
  peers_end: Size,  // The rank after the last task that has the same priority.
  job: Size = 0,
  release: Int,
  work_left: Int,
}

// A task's rank is its position in `controls`, where the most urgent comes first.
pub type Kernel {
  controls: List<Control>,
  ready: BitSet,
  timers: Timers,
  missed: List<BitSet>,  // For each task, the numbers of the jobs that have finished late.
  now: Micros = 0,
  horizon: Micros = 0,  // The next release, or the end if that's sooner.
  end: Micros,
}
  claim @now <= @horizon and @timers.horizon == @horizon

// Sets up a run of the tasks from time 0 until `end`.
pub fn Kernel.new(tasks: [Task], end: Micros) -> Kernel {
  var order = List.filled_by(tasks.size, task => task)
  order.sort_with((a, b) => tasks[a].priority > tasks[b].priority)

  controls = order.map(position => {
    task = tasks[position]
    Control {
      task: position,
      period: task.period,
      run: task.run,
      deadline: task.deadline,
      peers_end: order.partition_point(other => tasks[other].priority >= task.priority),
      release: task.offset,
      work_left: task.run,
    }
  })

  Kernel {
    controls,
    ready: BitSet.new(),
    timers: Timers(order.map(position => cadence_of(tasks[position]))),
    missed: List.filled(tasks.size, BitSet.new()),
    end,
  }
}

fn cadence_of(task: Task) -> Cadence { Cadence { period: task.period, offset: task.offset } }

// Runs the next job for as long as it can. Returns none when the run has ended.
pub inline fn Kernel.next_turn(edit self) -> Turn? {
  while @now < @end {
    if @now == @horizon { @horizon = @timers.release(@now, @end, edit @ready) }
    if @most_urgent() is some(rank) { return @dispatch(rank) }
    @now = @horizon
  }

  none
}

// Runs a job until it finishes, or until the horizon, when another may preempt it.
inline fn Kernel.dispatch(edit self, rank: Size) -> Turn {
  edit control = @controls[rank]
  var turn = Turn {
    task: control.task,
    start: if control.work_left == control.run { @now } else { none },
  }

  if control.work_left > @horizon - @now {
    control.work_left -= @horizon - @now
    @now = @horizon
    return turn
  }

  @now += control.work_left
  turn.finish = @now
  if @now > control.release + control.deadline {
    turn.late_job = control.job
    @missed[control.task].add(control.job)
  }

  control.job += 1
  control.release += control.period
  control.work_left = control.run
  if control.release > @now { @ready.remove(rank) }
  turn
}

// Among equal priorities, the job that was released first wins, and then the task listed first. So
// a job is never preempted by one of its own priority.
inline fn Kernel.most_urgent(self) -> Size? {
  first = try @ready.first_from(0)
  var best = first
  for peer in first + 1..@controls[first].peers_end {
    if @ready.has(peer) and @controls[peer].release < @controls[best].release { best = peer }
  }

  best
}

// Returns, for each task, the numbers of the jobs that finished late or are overdue.
pub fn Kernel.missed_jobs(self) -> List<BitSet> {
  var missed = copy @missed
  for control in @controls {
    var job = control.job, due = control.release + control.deadline
    while due <= @now {
      missed[control.task].add(job)
      job += 1
      due += control.period
    }
  }

  missed
}
