// Task sets for the tests.
import random
import ./task_file
import ./task_set { Chain, Task, TaskSet }

// Makes a small set, with times of a few microseconds. Across seeds, it has tied priorities,
// overloads, buffers with several writers, broken chains, and chains that visit a task twice.
pub fn random_set(seed: u64) -> TaskSet {
  var rng = random.new(seed), tasks = List<Task>(), chains = List<Chain>()
  count = 1 + rng.below(6)
  load = 1 + rng.below(3)
  for position in 0..count {
    period = [4, 6, 8, 12, 24][rng.below(5)]
    tasks.push(Task {
      name: "t{position}",
      period,
      run: 1 + rng.below(max(period * load / (2 * count), 1)),
      priority: rng.below(8),
      offset: if rng.chance(0.5) { 0 } else { rng.below(30) },
      deadline: if rng.chance(0.7) { period } else { 1 + rng.below(2 * period) },
      reads: List.filled_by(count, other => "b{other}").filter(_ => rng.chance(0.9)),
      writes: if rng.chance(0.8) {
        ["b{position}"]
      } else {
        ["b{position}", "b{rng.below(count)}"]
      },
    })
  }

  for position in 0..1 + rng.below(3) {
    length = 1 + rng.below(4)
    chains.push(Chain { name: "c{position}", tasks: List.filled_by(length, _ => rng.below(count)) })
  }

  TaskSet { tasks, chains }
}

// Makes a set whose load is close to 100%, in which a hog keeps a long chain's tasks far behind
// their deadlines. They then catch up in the worst order, with readers before writers.
pub fn crowded_set(seed: u64) -> TaskSet {
  var rng = random.new(seed)
  count = 4 + rng.below(4)
  var tasks = List.filled_by(count, position => Task {
    name: "t{position}",
    period: [8, 12][rng.below(2)],
    run: 1,
    priority: position,
    offset: rng.below(2),
    deadline: 1 + rng.below(3),
    reads: List.filled_by(count, other => "b{other}"),
    writes: ["b{position}"],
  })

  spare = 24 - tasks.sum(task => 24 / task.period)
  tasks.push(Task {
    name: "hog",
    period: 24,
    run: spare - 1 + rng.below(3),
    priority: 9,
    offset: 0,
    deadline: 24,
    reads: [],
    writes: [],
  })

  chain = Chain { name: "c", tasks: List.filled_by(1 + rng.below(16), stage => stage % count) }
  TaskSet { tasks, chains: [chain] }
}

// Makes a set whose periods drift against each other, so that its cycle may be thousands of periods
// long. Its unit of time is anything from 1us to 100s.
pub fn drifting_set(seed: u64) -> TaskSet {
  var rng = random.new(seed), set = random_set(seed)
  unit = 10.pow(rng.below(9))
  for edit task in set.tasks {
    task.period = (task.period + rng.below(2)) * unit
    task.run *= unit
    task.offset *= unit
    task.deadline *= unit
  }

  set
}

// Makes a lightly loaded set with several chains, where few swaps make a job late. So its plans
// often have several steps, and its chains compete for them.
pub fn roomy_set(seed: u64) -> TaskSet {
  var rng = random.new(seed)
  count = 4 + rng.below(4)
  tasks = List.filled_by(count, position => Task {
    name: "t{position}",
    period: [12, 12, 24][rng.below(3)],
    run: 1 + rng.below(2),
    priority: count - position,
    offset: if rng.chance(0.7) { 0 } else { rng.below(6) },
    deadline: 24,
    reads: List.filled_by(count, other => "b{other}"),
    writes: if rng.chance(0.9) { ["b{position}"] } else { ["b{position}", "b{rng.below(count)}"] },
  })

  chains = List.filled_by(1 + rng.below(4), position => Chain {
    name: "c{position}",
    tasks: List.filled_by(2 + rng.below(3), _ => Size(rng.below(count))).sorted(),
  })

  TaskSet { tasks, chains }
}

// Makes a set with many short chains through a few tasks, some with tight deadlines or a shared
// buffer. So its recommended swaps often share a task, and undo or spoil each other.
pub fn contested_set(seed: u64) -> TaskSet {
  var rng = random.new(seed), set = roomy_set(seed)
  count = set.tasks.size
  for edit task in set.tasks {
    if rng.chance(0.3) { task.deadline = task.run + rng.below(count) }
    if rng.chance(0.2) { task.writes.push_unique("b{rng.below(count)}") }
  }

  set.chains = List.filled_by(3 + rng.below(6), position => Chain {
    name: "c{position}",
    tasks: List.filled_by(1 + rng.below(3), _ => rng.below(count)),
  })

  set
}

// A set of 18 tasks, in which pedal and motor have the top two priorities.
pub fn crowd(pedal: Size, motor: Size, is_backward: Bool) -> TaskSet {
  var lines: List<Text> = List.filled_by(18, at => "task t{at} period=100us run=1us priority={at}")
  (first, second) = if is_backward { (20, 21) } else { (21, 20) }
  lines[pedal] = "task pedal period=100us run=10us priority={first} writes=p"
  lines[motor] = "task motor period=100us run=10us priority={second} reads=p"
  task_file.parse("{lines.join("\n")}\nchain drive: pedal -> motor")
}

// Changes a set as an update might. Priorities move, a run time may change, and the chains may be
// listed in another order, renamed or dropped.
pub fn random_update(set: TaskSet, seed: u64) -> TaskSet {
  var rng = random.new(seed), updated = copy set
  var priorities = set.tasks.map(task => task.priority)
  rng.shuffle(edit priorities)
  for position, priority in priorities { updated.tasks[position].priority = priority }
  if rng.chance(0.3) {
    updated.tasks[rng.below(set.tasks.size)].run = 1 + rng.below(3)
  }

  rng.shuffle(edit updated.chains)
  if rng.chance(0.2) { updated.chains[0].name = "renamed" }
  if rng.chance(0.2) { updated.chains.truncate(1) }
  updated
}

// Makes some chains lose tasks, gain tasks or both, anywhere on their paths.
pub fn rerouted(set: TaskSet, seed: u64) -> TaskSet {
  var rng = random.new(seed), changed = copy set
  for edit chain in changed.chains {
    var path = chain.tasks.filter(_ => rng.chance(0.8))
    while path.is_empty() or rng.chance(0.3) {
      path.insert(rng.below(path.size + 1), rng.below(set.tasks.size))
    }

    chain.tasks = path
  }

  changed
}

// Gives some chains a budget for one measure or both, of about the size that these sets reach.
pub fn with_budgets(set: TaskSet, seed: u64) -> TaskSet {
  var rng = random.new(seed), budgeted = copy set
  for edit chain in budgeted.chains {
    size = 1 + rng.below(12 * chain.tasks.size)
    chain.budget.age = if rng.chance(0.4) { size } else { none }
    chain.budget.reaction = if rng.chance(0.4) { size + rng.below(24) } else { none }
  }

  budgeted
}

// Makes an old set and its update, either or both of which may have budgets.
pub fn budgeted_update(set: TaskSet, seed: u64) -> (TaskSet, TaskSet) {
  var rng = random.new(seed)
  old_set = if rng.chance(0.5) { with_budgets(set, seed +% 1) } else { set }
  new_set = if rng.chance(0.5) { with_budgets(set, seed +% 2) } else { set }
  (old_set, random_update(new_set, seed +% 3))
}

pub fn file_text(set: TaskSet) -> Text {
  var text = ""
  for task in set.tasks {
    text.add("task {task.name} period={task.period}us run={task.run}us priority={task.priority}")
    text.add(" offset={task.offset}us deadline={task.deadline}us")
    if not task.reads.is_empty() { text.add(" reads={task.reads.join(",")}") }
    if not task.writes.is_empty() { text.add(" writes={task.writes.join(",")}") }
    text.add("\n")
  }

  for chain in set.chains {
    text.add("chain {chain.name}: {chain.tasks.map(task => set.tasks[task].name).join(" -> ")}\n")
    var settings = ""
    if chain.budget.age is some(age) { settings.add(" age={age}us") }
    if chain.budget.reaction is some(reaction) { settings.add(" reaction={reaction}us") }
    if not settings.is_empty() { text.add("budget {chain.name}{settings}\n") }
  }

  text
}

// Writes a set with odd spacing, spelling, comments and line endings, which the seed chooses. If a
// task has another priority `now`, that's written plainly, and the rest of the text is the same.
pub fn untidy_text(set: TaskSet, seed: u64, now: TaskSet? = none) -> Text {
  var rng = random.new(seed), text = "\u{feff}".repeat(rng.below(3))
  for position, line in file_text(set).lines() {
    var words = line.words().map(word => copy word)
    if set.tasks.get(position) is some(task) {
      sign = if task.priority < 0 { "-" } else { ["", "+"][rng.below(2)] }
      var value = "{sign}{"0".repeat(rng.below(3))}{task.priority.abs()}"
      if now is some(later) and later.tasks[position].priority != task.priority {
        value = "{later.tasks[position].priority}"
      }

      words[4] = "priority={value}"
      rng.shuffle(edit words[2..])
    }

    if position > 0 {
      text.add(["\n", "\r", "\r\n", "\n\n", "\r \r\n"][rng.below(5)])
    }

    if rng.chance(0.2) { text.add("# task t0 period=1ms run=1us priority=3\r") }
    for word in words { text.add("{[" ", "  ", "\t", "\u{c}"][rng.below(4)]}{word}") }
    text.add(["", " ", "#priority=1", " # Größe ## priority=2 "][rng.below(4)])
  }

  text + ["", "\n", "\r"][rng.below(3)]
}
