// Recovers the reads and writes behind ages.
//
// A value only carries its source times, so this replays the run and follows just those samples. It
// doesn't use the tracker, and so it's a check on it too. One replay serves any number of ages, and
// each costs nothing before its sample is taken or after its output.
import ./kernel { Kernel }
import ./micros { Micros }
import ./task_set { TaskSet }
import ./tracker { Delay }

// An age on the chain at this position in the set.
pub data Target { chain: Size, age: Delay }

// One job on the way from a sample to an output.
pub data Visit { read_at: Micros, written_at: Micros }

// A visit that had a target's sample, and the step that it got the sample from. Steps are named by
// their positions in one list, since allocating each made long chains ten times as slow.
data Step { visit: Visit, earlier: Size? }

// How far a target's sample has got at one stage of its chain.
data Stage {
  task: Size,
  read_at: Micros? = none,  // It's none unless the task's latest job read the sample.
  read_from: Size? = none,  // The step that it read it from.
  buffered: Size? = none,   // The step that wrote it to the buffer that follows, while it's there.
}

type Search { age: Delay, stages: List<Stage> }

// A stage that's a task's own, or whose buffer it overwrites.
data Place { search: Size, stage: Size }

// Returns a visit for each task of each target's chain, or none if that sample didn't lead to that
// output.
pub fn retrace(set: TaskSet, targets: [Target]) -> List<List<Visit>?> {
  var searches = targets.map(target => Search {
    age: target.age,
    stages: set.chains[target.chain].tasks.map(task => Stage { task }),
  })

  var waiting = List.filled_by(targets.size, search => Size(search))
  waiting.sort_by_int(search => -targets[search].age.sampled)
  var places = List.filled(set.tasks.size, List<Place>())
  stage_count = searches.sum(search => search.stages.size)
  var steps = List<Step>(), room = stage_count
  var kernel = Kernel(set.tasks, targets.map(target => target.age.output).max() else 0)
  while kernel.next_turn() is some(turn) {
    while waiting.last() is some(search) and targets[search].age.sampled <= kernel.now {
      add_places(edit places, set, targets[search].chain, search)
      waiting.pop()
    }

    edit own = places[turn.task]
    if own.is_empty() { continue }
    if turn.start is some(time) {
      own.retain(place => time < searches[place.search].age.output)
      for place in own { searches[place.search].start(place.stage, turn.task, time) }
    }

    if turn.finish is some(time) {
      for place in own {
        searches[place.search].finish(place.stage, turn.task, time, edit steps)
      }
    }

    // Memory then stays in step with the ways that are still open, however long the run is.
    if steps.size > room {
      drop_dead_ends(edit steps, edit searches)
      room = 4 * (steps.size + stage_count)
    }
  }

  searches.map(search => visits(steps, try search.stages[search.stages.size - 1].buffered))
}

fn add_places(edit places: List<List<Place>>, set: TaskSet, position: Size, search: Size) {
  chain = set.chains[position]
  for stage, owner in chain.tasks {
    places[owner].push(Place { search, stage })
    buffer = set.buffer_after(chain, stage) else continue
    for other, task in set.tasks {
      if other != owner and task.writes.has(buffer) { places[other].push(Place { search, stage }) }
    }
  }
}

inline fn Search.start(edit self, at: Size, task: Size, time: Micros) {
  if task != @stages[at].task { return }
  read_from = if at > 0 { @stages[at - 1].buffered } else { none }
  has_sample = if at > 0 { read_from is not none } else { time == @age.sampled }
  @stages[at].read_at = if has_sample { time } else { none }
  @stages[at].read_from = read_from
}

inline fn Search.finish(edit self, at: Size, task: Size, time: Micros, edit steps: List<Step>) {
  if at == @stages.size - 1 and time != @age.output { return }
  edit stage = @stages[at]
  if task == stage.task and stage.read_at is some(read_at) {
    stage.buffered = steps.size
    steps.push(Step { visit: Visit { read_at, written_at: time }, earlier: stage.read_from })
  } else {
    stage.buffered = none
  }
}

// Keeps just the steps that lead to a stage, and renumbers them.
fn drop_dead_ends(edit steps: List<Step>, edit searches: List<Search>) {
  var is_needed = List.filled(steps.size, false)
  for search in searches {
    for stage in search.stages {
      if stage.read_from is some(at) { is_needed[at] = true }
      if stage.buffered is some(at) { is_needed[at] = true }
    }
  }

  for at, step in reverse steps {
    if is_needed[at] and step.earlier is some(earlier) { is_needed[earlier] = true }
  }

  var moved_to = List.filled(steps.size, Size(0)), kept: Size = 0
  for at in 0..steps.size {
    if not is_needed[at] { continue }
    steps[kept] = Step { ..steps[at], earlier: steps[at].earlier.map(step => moved_to[step]) }
    moved_to[at] = kept
    kept += 1
  }

  steps.truncate(kept)
  for edit search in searches {
    for edit stage in search.stages {
      stage.read_from = stage.read_from.map(step => moved_to[step])
      stage.buffered = stage.buffered.map(step => moved_to[step])
    }
  }
}

fn visits(steps: [Step], last: Size) -> List<Visit> {
  var found = List<Visit>(), rest: Size? = last
  while rest is some(at) {
    found.push(steps[at].visit)
    rest = steps[at].earlier
  }

  found.reversed()
}
