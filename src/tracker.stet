// Follows one chain's samples from task to task.
//
// A value's record of source times has one slot for each chain that it's on, so two paths from the
// same sensor never mix. The slots are stored here, chain by chain, and their number is fixed
// before the run begins.
import ./history {
  Access, came_out, newest_sample, outputs, sample_read, sample_written, superseded_at,
}
import ./micros { Micros }

// The time from a sample to an output. A sample is identified by the time that it was taken.
pub data Delay { sampled: Micros, output: Micros } where sampled <= output

pub fn Delay.length(self) -> Micros {
  claim result == @output - @sampled

  @output - @sampled
}

// Counts the different samples that pass a point. They come in order, but may repeat.
pub data Tally { count: Size = 0, newest: Micros? = none }

inline fn Tally.note(edit self, sample: Micros) {
  if @newest != sample {
    @count += 1
    @newest = sample
  }
}

// One task on the chain. A slot is none if its value came from no sample of this chain.
pub data Stage {
  held: Micros? = none,      // The slot of the value that the task's latest job read.
  buffered: Micros? = none,  // The slot of the value in the buffer that leads to the next task.
  received: Tally = Tally {},
  sent: Tally = Tally {},
}

pub type Tracker {
  pub readonly stages: List<Stage>,
  pub readonly best_age: Delay? = none,
  pub readonly worst_age: Delay? = none,
  // An input that changes just after one sample first shows when a newer sample reaches the output.
  pub readonly worst_reaction: Delay? = none,
  pub readonly history: ProofOnly<List<Access>> = proof_only([]),
} where stages.size > 0
  // Each slot has the sample that walking back through the reads and writes leads to.
  claim every stage, slots in @stages {
    slots.held == sample_read(@history, stage) and slots.buffered == sample_written(@history, stage)
  }

  // There are ages exactly if there was an output.
  claim (@best_age is none) == outputs(@history, @stages.size - 1).is_empty()
  claim (@worst_age is none) == outputs(@history, @stages.size - 1).is_empty()

  // Both ages are real, and no output was younger than the best or older than the worst.
  claim if @best_age is some(age) {
    outputs(@history, @stages.size - 1).has((age.sampled, age.output))
  }
  claim if @worst_age is some(age) {
    outputs(@history, @stages.size - 1).has((age.sampled, age.output))
  }
  claim if @best_age is some(best) and @worst_age is some(worst) {
    every times in outputs(@history, @stages.size - 1) {
      best.output - best.sampled <= times.1 - times.0 <= worst.output - worst.sampled
    }
  }

  // The worst reaction is real, and no sample that came out took longer to be superseded.
  claim if @worst_reaction is some(worst) {
    came_out(outputs(@history, @stages.size - 1), worst.sampled)
      and superseded_at(outputs(@history, @stages.size - 1), worst.sampled) == worst.output
  }
  claim every times in outputs(@history, @stages.size - 1) {
    if superseded_at(outputs(@history, @stages.size - 1), times.0) is some(time) {
      @worst_reaction is some(worst) and time - times.0 <= worst.output - worst.sampled
    }
  }

  // Samples never overtake each other, so the latest output has the newest one.
  claim is_in_order(@stages)
  claim @stages[@stages.size - 1].sent.newest == newest_sample(outputs(@history, @stages.size - 1))

// Each point on the chain has a sample that's no newer than the one before it has.
spec fn is_in_order(stages: [Stage]) -> Bool {
  every at, stage in stages {
    received = stage.received.newest else -1
    (stage.sent.newest else -1) <= received
      and (at == 0 or received <= (stages[at - 1].sent.newest else -1))
      and (stage.held is none or stage.held == stage.received.newest)
      and (stage.buffered is none or stage.buffered == stage.sent.newest)
  }
}

// The sample's time and the output's time, for each output so far.
pub spec fn Tracker.outputs(self) -> [(Micros, Micros)] { outputs(@history, @stages.size - 1) }

pub fn Tracker.new(stage_count: Size) -> Tracker {
  require stage_count > 0
  claim result.history.is_empty() and result.stages.size == stage_count

  Tracker { stages: List.filled(stage_count, Stage {}) }
}

// A job starts. At the first stage it takes a sample, and at the others it reads the latest value.
pub inline fn Tracker.read(edit self, stage: Size, time: Micros) {
  require stage < @stages.size
  require stage > 0 or time >= (@stages[0].received.newest else 0)
  claim @history == old @history + [:read(stage, time)]

  @history = proof_only(@history + [:read(stage, time)])
  slot: Micros? = if stage == 0 { time } else { @stages[stage - 1].buffered }
  @stages[stage].held = slot
  if slot is some(sample) { @stages[stage].received.note(sample) }
}

// A job finishes, and publishes a value that has the slot which it read.
pub inline fn Tracker.write(edit self, stage: Size, time: Micros) {
  require stage < @stages.size
  claim @history == old @history + [:write(stage, time)]

  @history = proof_only(@history + [:write(stage, time)])
  slot = @stages[stage].held
  @stages[stage].buffered = slot
  sample = slot else return
  if stage == @stages.size - 1 {
    age = Delay { sampled: sample, output: time }
    keep_shorter(edit @best_age, age)
    keep_longer(edit @worst_age, age)
    if @stages[stage].sent.newest is some(previous) and previous != sample {
      keep_longer(edit @worst_reaction, Delay { sampled: previous, output: time })
    }
  }

  @stages[stage].sent.note(sample)
}

// Some other task publishes to the buffer that follows this stage.
pub inline fn Tracker.overwrite(edit self, stage: Size) {
  require stage < @stages.size
  claim @history == old @history + [:overwrite(stage)]

  @history = proof_only(@history + [:overwrite(stage)])
  @stages[stage].buffered = none
}

inline fn keep_shorter(edit kept: Delay?, delay: Delay) {
  if kept is some(earlier) and earlier.length() <= delay.length() { return }
  kept = delay
}

inline fn keep_longer(edit kept: Delay?, delay: Delay) {
  if kept is some(earlier) and earlier.length() >= delay.length() { return }
  kept = delay
}

pub fn Tracker.newest_output_sample(self) -> Micros? { @stages[@stages.size - 1].sent.newest }

// Returns how many samples reached the buffer after `stage`, and were gone before the next task had
// read them. One that's still in the buffer isn't lost yet.
pub fn Tracker.overwritten_unread(self, stage: Size) -> Int {
  require stage + 1 < @stages.size

  writer = @stages[stage]
  reader = @stages[stage + 1]
  is_waiting = writer.buffered is not none and writer.buffered != reader.received.newest
  writer.sent.count - reader.received.count - Int(is_waiting)
}
