// A preemptive kernel with fixed priorities, on one processor.
//
// It jumps from one release or finish to the next, so a run's cost depends on how many jobs it has
// and not on how long they take.
import bitset { BitSet }
import ./micros { Micros, Span }
import ./task_set { Task }

// A task is named by its position in the list that the kernel was given.
pub type Event =
  | start(task: Size, time: Micros)  // A job runs for the first time. Resuming isn't an event.
  | finish(task: Size, time: Micros)
  | miss(task: Size, job: Size)  // The job finished late, or was overdue when the run ended.

// A task's oldest unfinished job, which may not have been released yet. Later jobs wait behind it,
// so a backlog takes no memory.
type Control {
  task: Size,
  period: Span,
  run: Span,
  deadline: Span,
  peers_end: Size,  // The rank after the last task that has the same priority.
  job: Size = 0,
  release: Int,
  work_left: Int,
}

// Tasks with the same period and offset share a timer, and are released together.
type Timer { period: Span, ranks: BitSet }

data Alarm { time: Int, timer: Size }

// A task's rank is its position in `controls`, where the most urgent comes first.
type Kernel {
  controls: List<Control>,
  ready: BitSet,
  timers: List<Timer>,
  alarms: Heap<Alarm>,
  now: Micros = 0,
}

// Runs the tasks from time 0 until `end`, and passes on each event in the order that it happens. To
// stop early, make `handle` fail.
pub fn run<E>(tasks: [Task], end: Micros, handle: fn(Event) fails E) {
  var kernel = Kernel.new(tasks)
  while kernel.now < end {
    next_release = kernel.release_due_jobs() else end
    kernel.dispatch(min(next_release, end), handle)
  }

  for control in kernel.controls {
    var job = control.job, due = control.release + control.deadline
    while due <= end {
      handle(:miss(control.task, job))
      job += 1
      due += control.period
    }
  }
}

fn Kernel.new(tasks: [Task]) -> Kernel {
  var order = List.filled_by(tasks.size, task => task)
  order.sort_with((a, b) => tasks[a].priority > tasks[b].priority)

  var kernel = Kernel { controls: [], ready: BitSet.new(), timers: [], alarms: Heap() }
  var timer_positions = Map<(Int, Int), Size>()
  for rank, position in order {
    task = tasks[position]
    kernel.controls.push(Control {
      task: position,
      period: task.period,
      run: task.run,
      deadline: task.deadline,
      peers_end: order.partition_point(other => tasks[other].priority >= task.priority),
      release: task.offset,
      work_left: task.run,
    })

    timer = timer_positions.get_or_insert((task.period, task.offset), kernel.timers.size)
    if timer == kernel.timers.size {
      kernel.timers.push(Timer { period: task.period, ranks: BitSet.new() })
      kernel.alarms.push(Alarm { time: task.offset, timer }, is_sooner)
    }

    kernel.timers[timer].ranks.add(rank)
  }

  kernel
}

fn is_sooner(a: Alarm, b: Alarm) -> Bool { a.time < b.time }

// Returns the time of the next release, or none if there are no tasks.
fn Kernel.release_due_jobs(edit self) -> Int? {
  loop {
    alarm = copy try @alarms.peek()
    if alarm.time > @now { return alarm.time }
    timer = @timers[alarm.timer]
    @ready.add_all(timer.ranks)
    @alarms.replace_first(Alarm { ..alarm, time: alarm.time + timer.period }, is_sooner)
  }
}

// Runs jobs until `horizon`. Nothing is released before then, so only the last can be preempted.
fn Kernel.dispatch<E>(edit self, horizon: Micros, handle: fn(Event) fails E) {
  while @now < horizon {
    rank = @most_urgent() else break
    edit control = @controls[rank]
    if control.work_left == control.run { handle(:start(control.task, @now)) }
    if control.work_left > horizon - @now {
      control.work_left -= horizon - @now
      break
    }

    @now += control.work_left
    handle(:finish(control.task, @now))
    if @now > control.release + control.deadline { handle(:miss(control.task, control.job)) }
    control.job += 1
    control.release += control.period
    control.work_left = control.run
    if control.release > @now { @ready.remove(rank) }
  }

  @now = horizon
}

// Among equal priorities, the job that was released first wins, and then the task listed first. So
// a job is never preempted by one of its own priority.
inline fn Kernel.most_urgent(self) -> Size? {
  first = try @ready.first_from(0)
  var best = first
  for peer in first + 1..@controls[first].peers_end {
    if @ready.has(peer) and @controls[peer].release < @controls[best].release { best = peer }
  }

  best
}
