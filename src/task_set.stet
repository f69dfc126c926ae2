// One version of the software: its periodic tasks, and the chains to follow through them.
import ./limits { Limits }
import ./micros { Micros, Span }
import ./wiring

// Job n of a task is released at offset + n * period, and is due one deadline after that.
pub data Task {
  name: Text,
  period: Span,
  run: Span,      // The processor time that each job needs.
  priority: Int,  // A higher number is more urgent.
  offset: Micros,
  deadline: Span,
  reads: List<Text>,
  writes: List<Text>,
}

// The tasks are positions in the set's list. The first one takes the samples, and the last one's
// results are the outputs. The budget is the one that this set's own file gives.
pub data Chain { name: Text, tasks: List<Size>, budget: Limits = Limits {} } where tasks.size > 0

pub data TaskSet { tasks: List<Task>, chains: List<Chain> }

pub fn TaskSet.task_names(self, chain: Size) -> List<Text> {
  @chains[chain].tasks.map(task => @tasks[task].name)
}

// Returns the buffer that carries a chain's samples from the task at `stage` to the next task. It's
// none at the last stage, or if the two tasks share no buffer.
pub fn TaskSet.buffer_after(self, chain: Chain, stage: Size) -> Str? {
  claim result == wiring.link(self, chain, stage)

  reader = @tasks[try chain.tasks.get(stage + 1)]
  writer = @tasks[chain.tasks[stage]]
  try reader.reads.first_where(buffer => writer.writes.has(buffer))
}
