// Runs the old and the new task set for the same length of time, and pairs up their chains by name.
import ./latency { Latency, Verdict }
import ./micros { Micros }
import ./simulation { Outcome }
import ./task_set { TaskSet }
import ./workload

pub data Version { set: TaskSet, outcome: Outcome }

pub data Comparison { before: Version, after: Version }

pub fn Version.new(take set: TaskSet, end: Micros) -> Version {
  Version { outcome: simulation.run(set, end), set }
}

pub fn Version.find_chain(self, name: Str) -> Size? {
  @set.chains.find_where(chain => chain.name == name)
}

pub fn Version.latency(self, chain: Size) -> Latency {
  latency.measure(@outcome.chains[chain], @outcome.end)
}

pub fn Comparison.new(take old_set: TaskSet, take new_set: TaskSet, end: Micros) -> Comparison {
  Comparison { before: Version(old_set, end), after: Version(new_set, end) }
}

// Here and below, `chain` is a position in the new set.
pub fn Comparison.old_position(self, chain: Size) -> Size? {
  @before.find_chain(@after.set.chains[chain].name)
}

pub fn Comparison.old_latency(self, chain: Size) -> Latency? {
  @before.latency(try @old_position(chain))
}

pub fn Comparison.verdict(self, chain: Size) -> Verdict {
  latency.judge(@old_latency(chain), @after.latency(chain))
}

pub fn Comparison.troubled_chains(self) -> List<Size> {
  var troubled = List<Size>()
  for chain in 0..@after.set.chains.size {
    if @verdict(chain).is_troubled { troubled.push(chain) }
  }

  troubled
}

// Returns true if the new set has a troubled chain, or can't meet its deadlines.
pub fn Comparison.has_trouble(self) -> Bool {
  not @troubled_chains().is_empty()
    or @after.outcome.missed.any(jobs => not jobs.is_empty())
    or workload.is_overloaded(@after.set)
}
