// Sums up how slow a chain was, and judges one run of it against another.
import ./history { newest_sample, superseded_at }
import ./limits { Limits }
import ./micros { Micros }
import ./tracker { Tracker }

pub type Latency =
  | silent  // No sample ever reached the output.
  // The run ended in the middle of the longest reaction, so all that's known is that it takes more
  // than `waited`. Going by the reactions that did finish would make a starved chain look fast.
  | stalled(age: Micros, waited: Micros)
  | flowing(age: Micros, reaction: Micros)  // These are the worst of each.

pub fn measure(chain: Tracker, end: Micros) -> Latency {
  claim (result is :silent) == (chain.worst_age is none)
  claim if result is :flowing(age, _) | :stalled(age, _) {
    chain.worst_age is some(worst) and age == worst.output - worst.sampled
  }

  claim if result is :flowing(_, reaction) {
    chain.worst_reaction is some(worst) and reaction == worst.output - worst.sampled
  }

  // It has stalled exactly if the newest sample has already waited as long as any other did.
  claim if newest_sample(chain.outputs()) is some(newest) {
    is_longest = every times in chain.outputs() {
      if superseded_at(chain.outputs(), times.0) is some(time) { time - times.0 <= end - newest }
    }

    if is_longest {
      result is :stalled(_, waited) and waited == end - newest
    } else {
      result is :flowing(_, _)
    }
  }

  // No input takes longer to show than a flowing chain's worst reaction, even as the run ends.
  claim if result is :flowing(_, reaction) {
    every times in chain.outputs() {
      (superseded_at(chain.outputs(), times.0) else end + 1) - times.0 <= reaction
    }
  }

  age = chain.worst_age else return :silent
  newest = chain.newest_output_sample() else panic("an output has a sample")
  waited = end - newest
  if chain.worst_reaction is some(reaction) and waited < reaction.length() {
    :flowing(age.length(), reaction.length())
  } else {
    :stalled(age.length(), waited)
  }
}

// Returns true if the chain is known to have got faster in some way, and slower in none.
pub fn is_shortened(before: Latency, after: Latency) -> Bool {
  :flowing(age, reaction) = after else return false
  match before {
    :silent => true
    :stalled(_, waited) => reaction <= waited
    :flowing(old_age, old_reaction) =>
      age <= old_age and reaction <= old_reaction and after != before
  }
}

// Returns true if the chain got slower in some way. One that had stalled goes by its wait alone.
pub fn is_worsened(before: Latency, after: Latency) -> Bool {
  match (before, after) {
    (:silent, _) => false
    (_, :silent) | (:flowing(_, _), :stalled(_, _)) => true
    (:stalled(_, old_wait), :stalled(_, waited) | :flowing(_, waited)) => waited > old_wait
    (:flowing(old_age, old_reaction), :flowing(age, reaction)) =>
      age > old_age or reaction > old_reaction
  }
}

// Returns true if the chain flows both times, and got slower in some way.
pub fn is_slowed(before: Latency, after: Latency) -> Bool {
  claim result
    == (before is :flowing(_, _) and after is :flowing(_, _) and is_worsened(before, after))

  (:flowing(old_age, old_reaction), :flowing(age, reaction)) = (before, after) else return false
  age > old_age or reaction > old_reaction
}

// A measure's limit is its budget, or else its figure in the old set, if it has one.
pub fn limits_for(before: Latency?, budget: Limits) -> Limits {
  some(:flowing(age, reaction) | :stalled(age, reaction)) = before else return budget
  Limits { age: budget.age else age, reaction: budget.reaction else reaction }
}

pub spec fn is_within(figures: Latency, limits: Limits) -> Bool {
  figures is :flowing(age, reaction) and limits.allows(age, reaction)
}

// A chain is too slow if its figures fail the update, and it's those chains that swaps are sought
// for. That's one of the ways to be troubled, and comparison.stet has the others.
pub table Verdict      | is_too_slow: Bool {
  silent               | true
  stalled              | true
  over_budget          | true
  slower               | true
  slower_within_budget | false
  unchanged            | false
  faster               | false
  recovered            | false
  added                | false
}

// Judges a chain in the new set. `before` is none if the old set has no chain of that name.
pub fn judge(before: Latency?, after: Latency, budget: Limits) -> Verdict {
  // Whatever it was like before, a chain that never produces output is flagged.
  claim (result is :silent) == (after is :silent)
  claim if after is :silent | :stalled(_, _) { result.is_too_slow }

  // Whatever it was like before, a chain that's over its budget is flagged.
  claim (result is :over_budget)
    == (after is :flowing(age, reaction) and not budget.allows(age, reaction))

  // No slowdown goes unflagged, unless that very measure has a budget.
  claim if before is some(:flowing(old_age, old_reaction) | :stalled(old_age, old_reaction))
      and after is :flowing(age, reaction) {
    result.is_too_slow
      == (not budget.allows(age, reaction)
        or (budget.age is none and age > old_age)
        or (budget.reaction is none and reaction > old_reaction))
  }

  // So a plan that keeps a chain within its limits keeps it from being too slow.
  claim result.is_too_slow == not is_within(after, limits_for(before, budget))

  change = judge_change(before, after)
  :flowing(age, reaction) = after else return change
  if budget.excess(age, reaction) > 0 { return :over_budget }
  is_within_limits = limits_for(before, budget).excess(age, reaction) == 0
  if change is :slower and is_within_limits { :slower_within_budget } else { change }
}

// The verdict on a chain that has no budget.
fn judge_change(before: Latency?, after: Latency) -> Verdict {
  match (before, after) {
    (_, :silent) => :silent
    (_, :stalled(_, _)) => :stalled
    (none, _) => :added
    (some(:silent), _) => :recovered
    (some(:stalled(old_age, waited)), :flowing(age, reaction)) => {
      is_slower = age > old_age or reaction > waited
      if is_slower { :slower } else { :recovered }
    }
    (some(earlier), _) if earlier == after => :unchanged
    (some(earlier), _) => if is_worsened(earlier, after) { :slower } else { :faster }
  }
}
