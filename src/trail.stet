// Recovers the reads and writes behind ages.
//
// A value only carries its source times, so this replays the run and follows just those samples. It
// doesn't use the tracker, and so it's a check on it too. One replay serves any number of ages, and
// each costs nothing before its sample is taken or after its output.
import ./kernel { Kernel }
import ./micros { Micros }
import ./task_set { TaskSet }
import ./tracker { Delay }

// An age on the chain at this position in the set.
pub data Target { chain: Size, age: Delay }

// One job on the way from a sample to an output.
pub data Visit { read_at: Micros, written_at: Micros }

// A visit that had a target's sample, and the hop that it got the sample from. Hops are named by
// their positions in one list, since allocating each made long chains ten times as slow.
data Hop { visit: Visit, earlier: Size? }

// How far a target's sample has got at one stage of its chain.
data Progress {
  task: Size,
  read_at: Micros? = none,  // It's none unless the task's latest job read the sample.
  read_from: Size? = none,  // The hop that it read it from.
  buffered: Size? = none,   // The hop that wrote it to the buffer that follows, while it's there.
}

// One target's sample, as it's followed along its chain.
type Pursuit { age: Delay, stages: List<Progress> }

// A stage of a pursuit that a task's jobs act on, as its own task or by overwriting its buffer.
data Watch { pursuit: Size, stage: Size }

// Dropping dead ends visits every hop and every stage, so it waits until there are this many times
// as many hops as that last left. Any factor above 1 keeps its cost for each hop constant, and a
// larger one spends memory to save time.
const growth_between_drops = 4

// Returns a visit for each task of each target's chain, or none if that sample didn't lead to that
// output.
pub fn retrace(set: TaskSet, targets: [Target]) -> List<List<Visit>?> {
  var pursuits = targets.map(target => Pursuit {
    age: target.age,
    stages: set.chains[target.chain].tasks.map(task => Progress { task }),
  })

  var waiting = List.filled_by(targets.size, pursuit => Size(pursuit))
  waiting.sort_by_int(pursuit => -targets[pursuit].age.sampled)
  var watches = List.filled(set.tasks.size, List<Watch>())
  stage_count = pursuits.sum(pursuit => pursuit.stages.size)
  var hops = List<Hop>(), room = stage_count
  var kernel = Kernel(set.tasks, targets.map(target => target.age.output).max() else 0)
  while kernel.next_turn() is some(turn) {
    while waiting.last() is some(pursuit) and targets[pursuit].age.sampled <= kernel.now {
      add_watches(edit watches, set, targets[pursuit], pursuit)
      waiting.pop()
    }

    edit watched = watches[turn.task]
    if watched.is_empty() { continue }
    if turn.start is some(time) {
      watched.retain(watch => time < pursuits[watch.pursuit].age.output)
      for watch in watched { pursuits[watch.pursuit].start(watch.stage, turn.task, time) }
    }

    if turn.finish is some(time) {
      for watch in watched {
        pursuits[watch.pursuit].finish(watch.stage, turn.task, time, edit hops)
      }
    }

    // Memory then stays in step with the ways that are still open, however long the run is.
    if hops.size > room {
      drop_dead_ends(edit hops, edit pursuits)
      room = growth_between_drops * (hops.size + stage_count)
    }
  }

  pursuits.map(pursuit => visits(hops, try pursuit.stages[pursuit.stages.size - 1].buffered))
}

// `watches` has a list for each task.
fn add_watches(edit watches: List<List<Watch>>, set: TaskSet, target: Target, pursuit: Size) {
  chain = set.chains[target.chain]
  for stage, owner in chain.tasks {
    watch = Watch { pursuit, stage }
    watches[owner].push(watch)
    buffer = set.buffer_after(chain, stage) else continue
    for other, task in set.tasks {
      if other != owner and task.writes.has(buffer) { watches[other].push(watch) }
    }
  }
}

// A task that watches a stage, and isn't its own, writes the same buffer. Its jobs read nothing
// there, and replace the sample as they finish. Marking that in the Watch, or keeping such watches
// in a list of their own, made long traces up to 8% slower.
inline fn Progress.is_overwritten_by(self, writer: Size) -> Bool { writer != @task }

inline fn Pursuit.start(edit self, at: Size, task: Size, time: Micros) {
  if @stages[at].is_overwritten_by(task) { return }
  read_from = if at > 0 { @stages[at - 1].buffered } else { none }
  has_sample = if at > 0 { read_from is not none } else { time == @age.sampled }
  @stages[at].read_at = if has_sample { time } else { none }
  @stages[at].read_from = read_from
}

inline fn Pursuit.finish(edit self, at: Size, task: Size, time: Micros, edit hops: List<Hop>) {
  // At the last stage, only the target's own output counts.
  if at == @stages.size - 1 and time != @age.output { return }

  edit stage = @stages[at]
  if not stage.is_overwritten_by(task) and stage.read_at is some(read_at) {
    stage.buffered = hops.size
    hops.push(Hop { visit: Visit { read_at, written_at: time }, earlier: stage.read_from })
  } else {
    // The buffer now has another task's value, or one that didn't come from this sample.
    stage.buffered = none
  }
}

// Keeps just the hops that lead to a stage, and renumbers them.
fn drop_dead_ends(edit hops: List<Hop>, edit pursuits: List<Pursuit>) {
  var is_needed = List.filled(hops.size, false)
  for pursuit in pursuits {
    for stage in pursuit.stages {
      if stage.read_from is some(at) { is_needed[at] = true }
      if stage.buffered is some(at) { is_needed[at] = true }
    }
  }

  for at, hop in reverse hops {
    if is_needed[at] and hop.earlier is some(earlier) { is_needed[earlier] = true }
  }

  var moved_to = List.filled(hops.size, Size(0)), kept: Size = 0
  for at in 0..hops.size {
    if not is_needed[at] { continue }
    hops[kept] = Hop { ..hops[at], earlier: hops[at].earlier.map(hop => moved_to[hop]) }
    moved_to[at] = kept
    kept += 1
  }

  hops.truncate(kept)
  for edit pursuit in pursuits {
    for edit stage in pursuit.stages {
      stage.read_from = stage.read_from.map(hop => moved_to[hop])
      stage.buffered = stage.buffered.map(hop => moved_to[hop])
    }
  }
}

fn visits(hops: [Hop], last: Size) -> List<Visit> {
  var found = List<Visit>(), rest: Size? = last
  while rest is some(at) {
    found.push(hops[at].visit)
    rest = hops[at].earlier
  }

  found.reversed()
}
