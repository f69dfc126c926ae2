import ./plain_rules { Run }
import ./samples
import ./sets
import ./simulation
import ./task_file

const flowing_set = sets.in_micros(sets.heavy_drive)

fn latency_of(text: Str, end: Micros) -> Latency {
  measure(simulation.run(task_file.parse(text), end).chains[0], end)
}

test "a healthy chain flows wherever the run ends, once it has reacted" {
  expect latency_of(flowing_set, each(15..40)) == :flowing(5, 15)
}

test "a run that's too short to see an output or a reaction doesn't make one up" {
  expect latency_of(flowing_set, 4) == :silent
  expect latency_of(flowing_set, 14) == :stalled(5, 14)
}

test "a chain that's starved from the start is silent, and one that's starved later has stalled" {
  hog = "task hog period=10us run=10us priority=9"
  expect latency_of(flowing_set + hog, 100) == :silent
  expect latency_of(flowing_set + hog + " offset=30us", 100) == :stalled(5, 80)
}

test "a chain has stalled as soon as its wait can only end in a longer reaction than any before" {
  // The last sample to get through is taken at 20us, and every reaction until then takes 15us.
  starved = "{flowing_set}task hog period=10us run=10us priority=9 offset=30us"
  expect latency_of(starved, 34) == :flowing(5, 15)
  expect latency_of(starved, 35) == :stalled(5, 15)
}

test "it agrees with the plain rules, wherever the run ends" (seed: u64, end: u8) {
  set = samples.random_set(seed)
  expect simulation.run(set, end).chains.map(chain => measure(chain, end))
    == Run(set, end).latencies
}

test is_shortened {
  :flowing(5, 15), :flowing(4, 15) => true
  :flowing(5, 15), :flowing(5, 14) => true
  :flowing(5, 15), :flowing(5, 15) => false
  :flowing(5, 15), :flowing(1, 16) => false
  :flowing(5, 15), :flowing(6, 7)  => false
  :flowing(5, 15), :stalled(5, 1)  => false
  :flowing(5, 15), :silent         => false
  :stalled(5, 15), :flowing(5, 15) => true
  :stalled(5, 15), :flowing(5, 16) => false
  :stalled(5, 15), :stalled(5, 1)  => false
  :silent, :flowing(5, 15)         => true
  :silent, :stalled(5, 1)          => false
}

test is_worsened {
  :flowing(5, 15), :flowing(5, 15) => false
  :flowing(5, 15), :flowing(1, 16) => true
  :flowing(5, 15), :stalled(5, 1)  => true
  :flowing(5, 15), :silent         => true
  :stalled(5, 15), :stalled(5, 15) => false
  :stalled(5, 15), :stalled(5, 16) => true
  :stalled(5, 15), :silent         => true
  :stalled(5, 15), :flowing(5, 15) => false
  :stalled(5, 15), :flowing(5, 16) => true
  :silent, :silent                 => false
}

fn judge_without_budget(before: Latency?, after: Latency) -> Verdict {
  judge(before, after, Limits {})
}

test judge_without_budget {
  :silent, :silent                 => :silent
  none, :stalled(5, 9)             => :stalled
  none, :flowing(5, 15)            => :added
  :silent, :flowing(5, 15)         => :recovered
  :stalled(5, 15), :flowing(5, 15) => :recovered
  :stalled(5, 14), :flowing(5, 15) => :slower
  :stalled(4, 99), :flowing(5, 15) => :slower
  :flowing(5, 15), :flowing(5, 15) => :unchanged
  :flowing(5, 15), :flowing(4, 15) => :faster
  :flowing(5, 15), :flowing(4, 16) => :slower
  :flowing(5, 15), :flowing(6, 14) => :slower
}

test judge {
  :flowing(5, 15), :flowing(6, 16), Limits { age: 6, reaction: 16 }  => :slower_within_budget
  :flowing(5, 15), :flowing(6, 15), Limits { age: 6 }                => :slower_within_budget
  :flowing(5, 15), :flowing(4, 16), Limits { reaction: 16 }          => :slower_within_budget
  :flowing(5, 15), :flowing(6, 16), Limits { age: 99 }               => :slower
  :flowing(5, 15), :flowing(6, 16), Limits { reaction: 99 }          => :slower
  :flowing(5, 15), :flowing(6, 16), Limits { age: 5 }                => :over_budget
  :flowing(5, 15), :flowing(5, 15), Limits { age: 99, reaction: 14 } => :over_budget
  :flowing(5, 15), :flowing(5, 15), Limits { age: 5 }                => :unchanged
  :flowing(5, 15), :flowing(4, 14), Limits { age: 3 }                => :over_budget
  :flowing(5, 15), :flowing(4, 14), Limits { age: 4 }                => :faster
  :stalled(5, 14), :flowing(5, 15), Limits { reaction: 15 }          => :slower_within_budget
  :stalled(5, 14), :flowing(5, 15), Limits { age: 5 }                => :slower
  :stalled(5, 99), :flowing(5, 15), Limits { age: 4 }                => :over_budget
  :silent, :flowing(5, 15), Limits { age: 4 }                        => :over_budget
  :silent, :flowing(5, 15), Limits { age: 5 }                        => :recovered
  none, :flowing(5, 15), Limits { reaction: 14 }                     => :over_budget
  none, :flowing(5, 15), Limits { reaction: 15 }                     => :added
  none, :stalled(5, 15), Limits { age: 1 }                           => :stalled
  none, :silent, Limits { age: 1 }                                   => :silent
}
