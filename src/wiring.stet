// Says which of a chain's reads and writes each start and finish makes. Only claims use this, and
// it never runs.
import ./history { Access }
import ./micros { Micros }
import ./schedule { Event }
import ./task_set { Chain, TaskSet }

pub spec type Use = read | write | overwrite

pub spec fn Use.at(self, stage: Size, time: Micros) -> Access {
  match self {
    :read => :read(stage, time)
    :write => :write(stage, time)
    :overwrite => :overwrite(stage)
  }
}

// A chain's reads and writes in a run that ends at `end`, in order.
pub spec fn accesses(set: TaskSet, chain: Chain, end: Micros) -> [Access] {
  schedule.events(set.tasks, end).flat_map(event => accesses_in(set, chain, event))
}

// A job reads when it first runs, and publishes when it finishes.
pub spec fn accesses_in(set: TaskSet, chain: Chain, event: Event) -> [Access] {
  match event {
    :start(task, time) => uses_by(set, chain, task, :read, time)
    :finish(task, time) =>
      uses_by(set, chain, task, :write, time) + uses_by(set, chain, task, :overwrite, time)
  }
}

pub spec fn uses_by(set: TaskSet, chain: Chain, task: Int, use: Use, time: Micros) -> [Access] {
  stages_used(set, chain, task, use, chain.tasks.size).map(stage => use.at(stage, time))
}

// Those of the chain's first `count` stages that a task uses in this way.
pub spec fn stages_used(set: TaskSet, chain: Chain, task: Int, use: Use, count: Size) -> [Size] {
  if count == 0 { return [] }
  earlier = stages_used(set, chain, task, use, count - 1)
  if is_used(set, chain, count - 1, task, use) { earlier + [count - 1] } else { earlier }
}

// A stage's own task reads at it, and writes what follows it, which is a buffer or the output. Any
// other task that writes that buffer overwrites it.
pub spec fn is_used(set: TaskSet, chain: Chain, stage: Size, task: Int, use: Use) -> Bool {
  is_own = chain.tasks.get(stage) is some(owner) and owner == task
  buffer = link(set, chain, stage)
  match use {
    :read => is_own
    :write => is_own and (buffer is not none or stage == chain.tasks.size - 1)
    :overwrite => not is_own and buffer is some(name) and is_writer(set, task, name)
  }
}

// The first buffer in the next task's `reads` that the task at this stage writes.
pub spec fn link(set: TaskSet, chain: Chain, stage: Size) -> Text? {
  writer = chain.tasks.get(stage) else return none
  next = chain.tasks.get(stage + 1) else return none
  reader = set.tasks.get(next) else return none
  reader.reads.first_where(name => is_writer(set, writer, name))
}

spec fn is_writer(set: TaskSet, task: Int, buffer: Text) -> Bool {
  set.tasks.get(task) is some(writer) and writer.writes.has(buffer)
}
