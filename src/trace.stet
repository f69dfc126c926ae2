// Finds what --trace shows: the trails behind the ages in each row of the report.
import ./comparison { Comparison, Version }
import ./recommendations { Recommendations }
import ./tracker { Delay }
import ./trail { Target, Visit }

// Which run a row is of.
pub table Label | text: Str {
  before        | "old"
  after         | "new"
  swap          | "swap"
  plan          | "plan"
}

pub data Trail { age: Delay, visits: List<Visit> }

// A row is known by its label and its chain's position in that run's set.
pub type Trace { by_row: Map<(Label, Size), List<Trail>> }

// It has no trails, for a report without --trace.
pub fn Trace.empty() -> Trace { Trace { by_row: Map() } }

pub fn Trace.new(comparison: Comparison, recommended: Recommendations) -> Trace {
  var trace = Trace.empty()
  trace.replay(:before, comparison.before, every_chain(comparison.before))
  trace.replay(:after, comparison.after, every_chain(comparison.after))
  if recommended.plan_rerun() is some(rerun) { trace.replay(:plan, rerun, every_chain(rerun)) }
  if recommended is :single(found) {
    for chain, item in found {
      if item is some(best) { trace.replay(:swap, best.rerun, [chain]) }
    }
  }

  trace
}

fn every_chain(version: Version) -> List<Size> {
  List.filled_by(version.set.chains.size, chain => chain)
}

// Each call repeats the run, so ask for all of a version's chains at once.
fn Trace.replay(edit self, label: Label, version: Version, chains: [Size]) {
  var targets = List<Target>()
  for chain in chains {
    tracker = version.outcome.chains[chain]
    (some(best), some(worst)) = (tracker.best_age, tracker.worst_age) else continue
    targets.push(Target { chain, age: best })
    if worst != best { targets.push(Target { chain, age: worst }) }
  }

  for at, found in trail.retrace(version.set, targets) {
    Target { chain, age } = targets[at]
    visits = found else panic("an age has no trail")
    @by_row.get_or_insert((label, chain), []).push(Trail { age, visits })
  }
}

// Returns the trail of a row's best age and then of its worst, or just one if it serves for both.
// There are none if the chain has no output.
pub fn Trace.trails(self, label: Label, chain: Size) -> [Trail] {
  @by_row.get((label, chain)) else []
}
