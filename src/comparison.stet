// Runs the old and the new task set for the same length of time, and pairs up their chains by name.
import ./history
import ./latency { Latency, Verdict }
import ./limits { Limits }
import ./micros { Micros }
import ./schedule
import ./simulation { Outcome }
import ./task_set { Chain, TaskSet }
import ./wiring
import ./workload

// A task set with its own run. Only this module can put the two together.
pub type Version { pub readonly set: TaskSet, pub readonly outcome: Outcome }
  claim @outcome.is_run_of(@set)

pub data Comparison { before: Version, after: Version }

pub fn Version.new(take set: TaskSet, end: Micros) -> Version {
  claim result.set == set and result.outcome.end == end

  Version { outcome: simulation.run(set, end), set }
}

// `on_late` can stop the run, as in `simulation.run_watched`.
pub fn Version.watched<E>(
  take set: TaskSet,
  end: Micros,
  on_late: fn(Size, Size) fails E,
) -> Version {
  Version { outcome: simulation.run_watched(set, end, on_late), set }
}

// The sample's time and the output's time, for each of a chain's outputs. It goes by the schedule
// alone, and not by what the run recorded.
pub spec fn Version.outputs(self, chain: Size) -> [(Micros, Micros)] {
  path = @set.chains.get(chain) else return []
  history.outputs(wiring.accesses(@set, path, @outcome.end), path.tasks.size - 1)
}

pub spec fn Version.misses_a_deadline(self) -> Bool {
  any task in 0..@set.tasks.size {
    any job: Int { schedule.is_missed(@set.tasks, @outcome.end, task, job) }
  }
}

pub fn Version.find_chain(self, name: Str) -> Size? {
  @set.chains.find_where(chain => chain.name == name)
}

pub fn Version.latency(self, chain: Size) -> Latency {
  spec outputs = @outputs(chain)
  claim (result is :silent) == outputs.is_empty()

  // Verdicts and swaps go by the greatest age and the longest wait that the schedule has.
  claim if result is :flowing(age, _) | :stalled(age, _) {
    (any times in outputs { times.1 - times.0 == age })
      and every times in outputs { times.1 - times.0 <= age }
  }

  claim if result is :flowing(_, longest) | :stalled(_, longest) {
    (any times in outputs { history.waited(outputs, times.0, @outcome.end) == longest })
      and every times in outputs { history.waited(outputs, times.0, @outcome.end) <= longest }
  }

  // It has stalled exactly if no sample waited longer than the one that's still waiting.
  claim (result is :stalled(_, _))
    == (history.newest_sample(outputs) is some(newest) and every times in outputs {
      history.waited(outputs, times.0, @outcome.end) <= @outcome.end - newest
    })

  latency.measure(@outcome.chains[chain], @outcome.end)
}

pub fn Comparison.new(take old_set: TaskSet, take new_set: TaskSet, end: Micros) -> Comparison {
  claim result.before.set == old_set and result.after.set == new_set
  claim result.before.outcome.end == end and result.after.outcome.end == end

  Comparison { before: Version(old_set, end), after: Version(new_set, end) }
}

// Here and below, `chain` is a position in the new set.
pub fn Comparison.old_position(self, chain: Size) -> Size? {
  @before.find_chain(@after.set.chains[chain].name)
}

pub fn Comparison.old_latency(self, chain: Size) -> Latency? {
  @before.latency(try @old_position(chain))
}

// For each measure, the tighter of the two files' budgets counts, so an update can't loosen one.
pub fn Comparison.budget(self, chain: Size) -> Limits {
  own = @after.set.chains[chain].budget
  earlier = @old_position(chain) else return own
  own.tighter(@before.set.chains[earlier].budget)
}

pub fn Comparison.limits(self, chain: Size) -> Limits {
  latency.limits_for(@old_latency(chain), @budget(chain))
}

// True if neither file's budget for the chain rules these figures out.
pub spec fn Comparison.both_files_allow(self, chain: Size, age: Int, reaction: Int) -> Bool {
  require chain < @after.set.chains.size

  own = @after.set.chains[chain]
  own.budget.allows(age, reaction)
    and not (@before.set.chains.find_where(other => other.name == own.name) is some(earlier)
      and not @before.set.chains[earlier].budget.allows(age, reaction))
}

// True if the chain still leads from the task that it began with to the one that it ended with.
pub spec fn Comparison.keeps_ends(self, chain: Size) -> Bool {
  opaque

  require chain < @after.set.chains.size

  own = @after.set.chains[chain]
  earlier = @before.set.chains.find_where(other => other.name == own.name) else return true
  was = @before.set.chains[earlier]
  any from in 0..own.tasks.size {
    any to in from..own.tasks.size {
      name_at(@after.set, own, from) == name_at(@before.set, was, 0)
        and name_at(@after.set, own, to) == name_at(@before.set, was, was.tasks.size - 1)
        and (from < to or was.tasks.size == 1)
    }
  }
}

spec fn name_at(set: TaskSet, chain: Chain, stage: Int) -> Text? {
  set.tasks.get(try chain.tasks.get(stage))?.name
}

pub fn Comparison.is_cut_short(self, chain: Size) -> Bool {
  claim result == not @keeps_ends(chain)

  earlier = @old_position(chain) else return false
  was = @before.set.task_names(earlier)
  path = @after.set.task_names(chain)
  first = path.find(was[0]) else return true
  was.size > 1 and not path[first + 1..].has(was[was.size - 1])
}

// Judges a chain by its figures alone.
pub fn Comparison.verdict(self, chain: Size) -> Verdict {
  claim (result is :silent) == @after.outputs(chain).is_empty()

  // A chain is judged against the old set's chain of the same name, wherever that's listed.
  claim match @before.set.chains.find_where(other => other.name == @after.set.chains[chain].name) {
    some(earlier) =>
      result == latency.judge(@before.latency(earlier), @after.latency(chain), @budget(chain))
    none => result == latency.judge(none, @after.latency(chain), @budget(chain))
  }

  claim (result is :over_budget)
    == (@after.latency(chain) is :flowing(age, reaction)
      and not @both_files_allow(chain, age, reaction))

  // If the old chain had any output, a flowing one that isn't over a budget is too slow exactly
  // when a measure that neither file caps is longer than all of the old run's.
  claim if @old_position(chain) is some(earlier)
      and @after.latency(chain) is :flowing(age, reaction) {
    outputs = @before.outputs(earlier)
    budgets = [@before.set.chains[earlier].budget, @after.set.chains[chain].budget]
    is_older = budgets.all(budget => budget.age is none)
      and every times in outputs { times.1 - times.0 < age }
    is_later = budgets.all(budget => budget.reaction is none) and every times in outputs {
      history.waited(outputs, times.0, @before.outcome.end) < reaction
    }

    result.is_too_slow
      == (result is :over_budget or (not outputs.is_empty() and (is_older or is_later)))
  }

  latency.judge(@old_latency(chain), @after.latency(chain), @budget(chain))
}

// Swaps are sought for just these, since none can mend a chain that's cut short or dropped.
pub fn Comparison.too_slow_chains(self) -> List<Size> {
  claim every chain in result { chain < @after.set.chains.size }
  claim every chain in 0..@after.set.chains.size {
    result.has(chain) == @verdict(chain).is_too_slow
  }

  var chains = List<Size>()
  for chain in 0..@after.set.chains.size {
    if @verdict(chain).is_too_slow { chains.push(chain) }
  }

  chains
}

// A chain of the new set is troubled if it's too slow or cut short.
pub fn Comparison.troubled_chains(self) -> List<Size> {
  claim every chain in result { chain < @after.set.chains.size }
  claim every chain in 0..@after.set.chains.size {
    result.has(chain) == (@verdict(chain).is_too_slow or not @keeps_ends(chain))
  }

  claim every chain in 0..@after.set.chains.size {
    if @after.outputs(chain).is_empty() { result.has(chain) }
  }

  var troubled = List<Size>()
  for chain in 0..@after.set.chains.size {
    if @verdict(chain).is_too_slow or @is_cut_short(chain) { troubled.push(chain) }
  }

  troubled
}

spec fn Comparison.is_dropped(self, earlier: Size) -> Bool {
  require earlier < @before.set.chains.size

  every chain in @after.set.chains { chain.name != @before.set.chains[earlier].name }
}

// Returns the positions in the old set of the chains that the new set lacks. They're troubled too.
pub fn Comparison.dropped_chains(self) -> List<Size> {
  claim every earlier in result { earlier < @before.set.chains.size }
  claim every earlier in 0..@before.set.chains.size { result.has(earlier) == @is_dropped(earlier) }

  var dropped = List<Size>()
  for earlier, chain in @before.set.chains {
    if @after.find_chain(chain.name) is none { dropped.push(earlier) }
  }

  dropped
}

// Returns true if a chain is troubled, or the new set can't meet its deadlines.
pub fn Comparison.has_trouble(self) -> Bool {
  claim result
    == ((any chain in 0..@after.set.chains.size { @verdict(chain).is_too_slow })
      or (any chain in 0..@after.set.chains.size { not @keeps_ends(chain) })
      or (any earlier in 0..@before.set.chains.size { @is_dropped(earlier) })
      or @after.misses_a_deadline()
      or workload.is_overloaded(@after.set))
  claim if any chain in 0..@after.set.chains.size { @after.outputs(chain).is_empty() } { result }

  troubled = @troubled_chains()
  dropped = @dropped_chains()
  prove if troubled.first() is some(chain) { @verdict(chain).is_too_slow or not @keeps_ends(chain) }
  prove if dropped.first() is some(earlier) { @is_dropped(earlier) }
  not troubled.is_empty()
    or not dropped.is_empty()
    or @after.outcome.missed.any(jobs => not jobs.is_empty())
    or workload.is_overloaded(@after.set)
}
