// Says what it means for an age or a reaction to be real. Only claims use this, and it never runs.
//
// The tracker carries a sample's time forward. These definitions go the other way: they start from
// an output, and walk back through a chain's reads and writes to the sample.
import ./micros { Micros }

pub type Access =
  | read(stage: Size, time: Micros)
  | write(stage: Size, time: Micros)
  | overwrite(stage: Size)  // By a task other than the stage's own.

// The sample behind a stage's latest read. At the first stage, that read is the sample.
pub spec fn sample_read(history: [Access], stage: Int) -> Micros? {
  latest = history.last() else return none
  earlier = history[..history.size - 1]
  if latest is :read(reader, time) and reader == stage {
    if stage == 0 { time } else { sample_written(earlier, stage - 1) }
  } else {
    sample_read(earlier, stage)
  }
}

// The sample behind the latest write to the buffer after a stage.
pub spec fn sample_written(history: [Access], stage: Int) -> Micros? {
  latest = history.last() else return none
  earlier = history[..history.size - 1]
  match latest {
    :write(writer, _) if writer == stage => sample_read(earlier, stage)
    :overwrite(buffer) if buffer == stage => none
    else => sample_written(earlier, stage)
  }
}

// The sample's time and the output's time, for each write by the last stage that has a sample.
pub spec fn outputs(history: [Access], last_stage: Int) -> [(Micros, Micros)] {
  latest = history.last() else return []
  earlier = history[..history.size - 1]
  if latest is :write(writer, time)
      and writer == last_stage
      and sample_read(earlier, last_stage) is some(sample) {
    outputs(earlier, last_stage) + [(sample, time)]
  } else {
    outputs(earlier, last_stage)
  }
}

// When a sample newer than this one first came out. That ends this sample's reaction.
pub spec fn superseded_at(all_outputs: [(Micros, Micros)], sample: Int) -> Micros? {
  latest = all_outputs.last() else return none
  if superseded_at(all_outputs[..all_outputs.size - 1], sample) is some(time) { return time }
  if latest.0 > sample { latest.1 } else { none }
}

// How long a sample's reaction took, or had taken when the run ended.
pub spec fn waited(all_outputs: [(Micros, Micros)], sample: Int, end: Int) -> Int {
  (superseded_at(all_outputs, sample) else end) - sample
}

// The newest of the samples that have come out.
pub spec fn newest_sample(all_outputs: [(Micros, Micros)]) -> Micros? {
  claim (result is none) == all_outputs.is_empty()
  claim if result is some(newest) { came_out(all_outputs, newest) }
  claim if result is some(newest) {
    every times in all_outputs { times.0 <= newest }
  }

  latest = all_outputs.last() else return none
  max(newest_sample(all_outputs[..all_outputs.size - 1]) else 0, latest.0)
}

pub spec fn came_out(all_outputs: [(Micros, Micros)], sample: Int) -> Bool {
  any times in all_outputs { times.0 == sample }
}

// A sample's reaction has ended exactly if a newer one has come out.
pub proof fn only_the_newest_waits(all_outputs: [(Micros, Micros)], sample: Int) {
  about superseded_at(all_outputs, sample)
  claim (superseded_at(all_outputs, sample) is not none)
    == (newest_sample(all_outputs) is some(newest) and newest > sample)
}
