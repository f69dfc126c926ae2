// The rules for verdicts, swaps and plans, written from README.md and NOTES.md on top of the plain
// model. They call none of the code that they check.
import ./latency { Latency }
import ./plain
import ./task_set { TaskSet }

// What the plain model saw of a task set.
pub data Run { set: TaskSet, end: Int, latencies: List<Latency>, misses: List<(Int, Int)> }

pub fn Run.new(set: TaskSet, end: Int) -> Run {
  jobs = plain.schedule(set.tasks, end)
  Run {
    set,
    end,
    latencies: set.chains.map(chain => latency_from(plain.outputs(set.tasks, jobs, chain), end)),
    misses: plain.misses(set.tasks, jobs, end),
  }
}

fn latency_from(outputs: [(Int, Int)], end: Int) -> Latency {
  age = outputs.map(times => times.1 - times.0).max() else return :silent
  newest = outputs.map(times => times.0).max() else panic("there's an output")
  finished = plain.reactions(outputs).map(times => times.1 - times.0).max() else 0

  // The newest sample's reaction can't finish until a microsecond after the end.
  if end + 1 - newest > finished { :stalled(age, end - newest) } else { :flowing(age, finished) }
}

// Returns how the old set ran the chain that has the same name as this one of the new set.
pub fn earlier(old_run: Run, new_run: Run, chain: Size) -> Latency? {
  name = new_run.set.chains[chain].name
  old_run.latencies[try old_run.set.chains.find_where(other => other.name == name)]
}

// Returns true if the chain flows both times, and its worst age or reaction grew.
pub fn is_slower(before: Latency?, after: Latency) -> Bool {
  (some(:flowing(old_age, old_reaction)), :flowing(age, reaction)) =
    (before, after) else return false
  max(age - old_age, reaction - old_reaction) > 0
}

// A flowing chain's worst age or worst reaction in the new set, with what it's judged against.
pub data Measure { name: Text, worst: Int, old_worst: Int?, budget: Int? }

pub fn Measure.has_grown(self) -> Bool { @old_worst is some(figure) and @worst > figure }

// Returns no measures for a chain that doesn't flow.
pub fn measures(old_run: Run, new_run: Run, chain: Size) -> List<Measure> {
  :flowing(age, reaction) = new_run.latencies[chain] else return []
  budgets = (old_run.set.chains + new_run.set.chains)
    .filter(other => other.name == new_run.set.chains[chain].name)
    .map(other => other.budget)

  // An old chain that stalled is judged by the figures in its row, like any other.
  old_figures: (Int, Int)? = match earlier(old_run, new_run, chain) {
    some(:flowing(first, second) | :stalled(first, second)) => (first, second)
    else => none
  }

  [
    Measure {
      name: "age",
      worst: age,
      old_worst: old_figures.map(figures => figures.0),
      budget: budgets.filter_map(budget => budget.age).min(),
    },
    Measure {
      name: "reaction",
      worst: reaction,
      old_worst: old_figures.map(figures => figures.1),
      budget: budgets.filter_map(budget => budget.reaction).min(),
    },
  ]
}

pub fn is_over_budget(old_run: Run, new_run: Run, chain: Size) -> Bool {
  measures(old_run, new_run, chain)
    .any(measure => measure.budget is some(most) and measure.worst > most)
}

pub fn is_cut_short(old_run: Run, new_run: Run, chain: Size) -> Bool {
  own = new_run.set.chains[chain]
  was = old_run.set.chains.first_where(other => other.name == own.name) else return false
  var ends = was.tasks.map(task => old_run.set.tasks[task].name)
  while ends.size > 2 { ends.remove(1) }
  for task in own.tasks {
    if ends.first() == new_run.set.tasks[task].name { ends.remove(0) }
  }

  not ends.is_empty()
}

// This goes by the figures alone, as swaps and plans do.
pub fn is_too_slow(old_run: Run, new_run: Run, chain: Size) -> Bool {
  new_run.latencies[chain] is not :flowing(_, _)
    or is_over_budget(old_run, new_run, chain)
    or measures(old_run, new_run, chain)
      .any(measure => measure.has_grown() and measure.budget is none)
}

pub fn is_troubled(old_run: Run, new_run: Run, chain: Size) -> Bool {
  is_too_slow(old_run, new_run, chain) or is_cut_short(old_run, new_run, chain)
}

pub fn Run.with_swap(self, first: Size, second: Size) -> Run {
  var set = copy @set
  set.tasks.edit_two(first, second, (a, b) => swap(edit a.priority, edit b.priority))
  Run(set, @end)
}

pub fn may_recommend(base: Run, rerun: Run, chain: Size) -> Bool {
  before = base.latencies[chain]
  after = rerun.latencies[chain]
  :flowing(_, reaction) = after else return false
  if before is :stalled(_, waited) and reaction > waited { return false }
  if before is :flowing(_, _) and (is_slower(before, after) or not is_slower(after, before)) {
    return false
  }

  not stops_a_chain(base, rerun) and rerun.misses.all(job => base.misses.has(job))
}

// Making a stalled chain wait longer counts too.
pub fn stops_a_chain(base: Run, rerun: Run) -> Bool {
  for chain, latency in base.latencies {
    match (latency, rerun.latencies[chain]) {
      (:flowing(_, _), :silent | :stalled(_, _)) | (:stalled(_, _), :silent) => return true
      (:stalled(_, old_wait), :stalled(_, waited) | :flowing(_, waited)) if waited > old_wait =>
        return true
      else => {}
    }
  }

  false
}

// Returns the two tasks of the best swap for a chain that's too slow. It reruns every pair in full.
pub fn best_swap(old_run: Run, new_run: Run, chain: Size) -> (Int, Int)? {
  if not is_too_slow(old_run, new_run, chain) { return none }
  tasks = new_run.set.tasks
  var ranked = List<((Int, Bool, Int, Int, Int), (Int, Int))>()
  for second in 0..tasks.size {
    for first in 0..second {
      rerun = new_run.with_swap(first, second)
      if not may_recommend(new_run, rerun, chain) { continue }
      :flowing(age, reaction) = rerun.latencies[chain] else panic("a shortened chain flows")
      var harmed = 0
      for other, latency in rerun.latencies {
        if is_slower(new_run.latencies[other], latency) and is_too_slow(old_run, rerun, other) {
          harmed += 1
        }
      }

      priorities = [tasks[first].priority, tasks[second].priority].sorted()
      is_over = is_over_budget(old_run, rerun, chain)
      ranked.push(
        ((harmed, is_over, reaction, age, priorities[1] - priorities[0]), (first, second))
      )
    }
  }

  (try ranked.min()).1
}

// It's 0 for a chain that doesn't flow.
fn excess(old_run: Run, new_run: Run, chain: Size) -> Int {
  measures(old_run, new_run, chain).sum(measure => {
    limit = measure.budget else measure.old_worst else return 0
    max(measure.worst - limit, 0)
  })
}

fn Run.flows(self, chain: Size) -> Bool { @latencies[chain] is :flowing(_, _) }

// Returns the two tasks of a plan's next step, by rerunning every pair in full.
fn next_step(old_run: Run, so_far: Run) -> (Int, Int)? {
  tasks = so_far.set.tasks
  chains = List.filled_by(so_far.set.chains.size, chain => Size(chain))
  var ranked = List<((Int, Int, Int), (Int, Int))>()
  for second in 0..tasks.size {
    for first in 0..second {
      rerun = so_far.with_swap(first, second)
      is_approved = chains.any(
        chain => is_too_slow(old_run, so_far, chain) and may_recommend(so_far, rerun, chain)
      )
      before = chains.map(chain => excess(old_run, so_far, chain))
      after = chains.map(chain => excess(old_run, rerun, chain))
      raises = chains.any(chain => so_far.flows(chain) and after[chain] > before[chain])
      revives = chains.any(chain => rerun.flows(chain) and not so_far.flows(chain))
      if is_approved and not raises and (revives or after.sum() < before.sum()) {
        stopped = chains.count(chain => not rerun.flows(chain))
        distance = (tasks[first].priority - tasks[second].priority).abs()
        ranked.push(((stopped, after.sum(), distance), (first, second)))
      }
    }
  }

  (try ranked.min()).1
}

// Returns the two tasks of each step, and the run of the final set.
pub fn plan(old_run: Run, new_run: Run) -> (List<(Int, Int)>, Run) {
  var steps = List<(Int, Int)>(), so_far = copy new_run
  while next_step(old_run, so_far) is some((first, second)) {
    steps.push((first, second))
    so_far = so_far.with_swap(first, second)
  }

  (steps, so_far)
}

// Returns the set that --save writes without --plan, and the two tasks of each swap left out.
pub fn with_saved_swaps(old_run: Run, new_run: Run) -> (TaskSet, List<(Int, Int)>) {
  chains = List.filled_by(new_run.set.chains.size, chain => Size(chain))
  swaps = chains.map(chain => best_swap(old_run, new_run, chain))
  var so_far = copy new_run, mended = List<Size>(), left_out = List<(Int, Int)>()
  for position, found in swaps {
    (first, second) = found else continue
    if swaps.find(found) != position { continue }
    own = chains.filter(chain => swaps[chain] == found)
    alone = new_run.with_swap(first, second)
    named = chains.filter(chain => is_slower(new_run.latencies[chain], alone.latencies[chain]))
    rerun = so_far.with_swap(first, second)
    slowed = chains.filter(chain => is_slower(so_far.latencies[chain], rerun.latencies[chain]))
    if own.any(chain => may_recommend(so_far, rerun, chain))
        and slowed.all(chain => named.has(chain) and not mended.has(chain)) {
      so_far = rerun
      mended += own
    } else {
      left_out.push((first, second))
    }
  }

  (so_far.set, left_out)
}
