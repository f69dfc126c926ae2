import random
import ./samples

const sample = """
  # A chain may come before its tasks.
  chain drive: pedal -> motor

  task pedal period=10ms run=500us priority=2 writes=position,raw  # a comment
  task motor priority=-1 run=1ms period=0.02s offset=3ms deadline=15ms reads=speed,raw,position
  """

test "it reads every setting, and fills in those that are left out" {
  pedal = Task {
    name: "pedal",
    period: 10_000,
    run: 500,
    priority: 2,
    offset: 0,
    deadline: 10_000,
    reads: [],
    writes: ["position", "raw"],
  }

  motor = Task {
    name: "motor",
    period: 20_000,
    run: 1000,
    priority: -1,
    offset: 3000,
    deadline: 15_000,
    reads: ["speed", "raw", "position"],
    writes: [],
  }

  expect parse(sample)
    == TaskSet { tasks: [pedal, motor], chains: [Chain { name: "drive", tasks: [0, 1] }] }
}

test "a budget may come before its chain, and may cap either measure or both" {
  (settings, budget) = each(
    ("age=2.5ms", Limits { age: 2500 }),
    ("reaction=1s", Limits { reaction: 1_000_000 }),
    ("reaction=25ms age=1us  # a comment", Limits { age: 1, reaction: 25_000 }),
  )
  set = parse("budget drive {settings}\nchain sense: pedal\n{sample}")
  expect set.chains.map(chain => chain.budget) == [Limits {}, budget]
}

test "a chain's second budget line is a mistake, even if it caps the other measure" {
  expect parse("budget drive age=1ms\nbudget drive reaction=1ms\n{sample}") fails Mistake {
    line_number: 2,
    problem: "chain drive has a budget already",
  }
}

test "a file from Windows reads the same" {
  expect parse("\u{feff}" + sample.replace("\n", "\r\n")) == parse(sample)
}

// Ends each line with any of the three endings.
fn with_any_endings(lines: [Text], edit rng: random.Rng) -> Text {
  var text = ""
  for line in lines {
    // An LF that came straight after a CR would make one ending of the two.
    would_join = line.is_empty() and text.ends_with("\r")
    text.add(line + ["\r", "\r\n", "\n"][rng.below(if would_join { 2 } else { 3 })])
  }

  text
}

test "any mix of line endings gives the same set, and the same line numbers" (seed: u64) {
  set = samples.with_budgets(samples.random_set(seed), seed)
  var rng = random.new(seed), lines = List<Text>()
  for line in samples.file_text(set).lines() {
    for _ in 0..rng.below(3) { lines.push(["", " ", "# a comment"][rng.below(3)]) }
    lines.push(line + ["", " # a comment"][rng.below(2)])
  }

  expect parse(with_any_endings(lines, edit rng)) == set

  at = rng.below(lines.size + 1)
  lines.insert(at, each("task", "chain x: unknown", "budget unknown age=1ms"))
  expect parse(with_any_endings(lines, edit rng)) fails Mistake { line_number, .. }
    and line_number == at + 1
}

test "a chain goes through the first buffer that the reader lists and the writer writes" {
  set = parse(sample + "\nchain back: motor -> pedal")
  expect set.buffer_after(set.chains[0], 0) == "raw"
  expect set.buffer_after(set.chains[0], 1) is none
  expect set.buffer_after(set.chains[1], 0) is none
}

// Returns what's wrong with a line that comes third, after a task and a chain.
fn problem_with(line: Str) -> Text {
  _ = parse("task a period=1ms run=1us priority=1\nchain c: a\n{line}") catch mistake {
    expect mistake.line_number == 3
    return mistake.problem
  }

  "none"
}

test problem_with {
  "job b"                                   => "a line begins with task, chain or budget, not job"
  "task"                                    => "a name is missing"
  "task period=1ms"                         => "period=1ms isn't a name: use letters, digits and _ - ."
  "task a period=1ms run=1us priority=1"    => "task a is defined twice"
  "task b run=1us priority=1"               => "period is missing"
  "task b period=1ms priority=1"            => "run is missing"
  "task b period=1ms run=1us"               => "priority is missing"
  "task b period=0ms run=1us priority=1"    => "period can't be zero"
  "task b period=1ms run=0us priority=1"    => "run can't be zero"
  "task b period=1ms run=1us priority=high" => "priority has to be a whole number"
  "task b period=1ms run=1us priority=1 reads=x,,y" => "a name is missing"
  "task b period=1ms period=2ms"            => "period is set twice"
  "task b period 1ms"                       => "expected a setting such as period=10ms, not period"
  "task b core=1"                           => "core isn't one of the settings: period, run, priority, offset, deadline, reads, writes"
  "task b period=10"                        => "period has to be a time such as 250us, 2.5ms or 1s, in whole microseconds up to 1e9s"
  "chain c: a"                              => "chain c is defined twice"
  "chain d a"                               => "a chain is written as chain NAME: TASK -> TASK"
  "chain d:"                                => "a name is missing"
  "chain d: a ->"                           => "a name is missing"
  "chain d: a -> b"                         => "there is no task named b"
  "chain d:a->a"                            => "none"
  "budget"                                  => "a name is missing"
  "budget age=1ms"                          => "age=1ms isn't a name: use letters, digits and _ - ."
  "budget c"                                => "a budget needs an age, a reaction or both"
  "budget c # age=1ms"                      => "a budget needs an age, a reaction or both"
  "budget a age=1ms"                        => "there is no chain named a"
  "budget c period=1ms"                     => "period isn't one of the settings: age, reaction"
  "budget c age 1ms"                        => "expected a setting such as age=10ms, not age"
  "budget c age=1ms age=1ms"                => "age is set twice"
  "budget c age=0ms"                        => "age can't be zero"
  "budget c age=1ms reaction=0us"           => "reaction can't be zero"
  "budget c age=-1ms"                       => "age has to be a time such as 250us, 2.5ms or 1s, in whole microseconds up to 1e9s"
  "task b age=1ms"                          => "age isn't one of the settings: period, run, priority, offset, deadline, reads, writes"
}

test "only the changed values are rewritten, and the others keep their spelling" {
  text = """
    task a period=1ms run=1us priority=+07  # priority=7
    task b period=1ms run=1us priority=-0
    task priority period=1ms run=1us reads=priority priority=0010#priority=10
    """
  expect with_changes(text, []) == text

  changes = [Change { task: 0, from: 7, to: 10 }, Change { task: 2, from: 10, to: 7 }]
  expect with_changes(text, changes) == text.replace("+07", "10").replace("0010", "7")
}

test "the farthest priorities are written in full, even at the very end of a file" {
  (to, digits) =
    each((Int.min_value(), "-9223372036854775808"), (Int.max_value(), "9223372036854775807"))
  start = "task a period=1ms run=1us priority="
  expect with_changes("{start}1", [Change { task: 0, from: 1, to }]) == "{start}{digits}"
}

test "a change keeps every other byte, however the file is laid out" (seed: u64, layout: u64) {
  set = samples.with_budgets(samples.random_set(seed), seed)
  var rng = random.new(seed), changed = copy set, changes = List<Change>()
  for position, task in set.tasks {
    if rng.chance(0.5) { continue }
    to = task.priority + [-1000, -1, 1, 1000][rng.below(4)]
    changed.tasks[position].priority = to
    changes.push(Change { task: position, from: task.priority, to })
  }

  text = samples.untidy_text(set, layout)
  expect parse(text) == set
  expect with_changes(text, changes) == samples.untidy_text(set, layout, now: changed)
  expect parse(with_changes(text, changes)) == changed
}
