// Says what it means for an age to be real. Only claims use this, and none of it is ever run.
//
// The tracker carries a sample's time forward. These definitions go the other way: they start from
// an output, and walk back through a chain's reads and writes to the sample.
import ./micros { Micros }

pub type Access =
  | read(stage: Size, time: Micros)
  | write(stage: Size, time: Micros)
  | overwrite(stage: Size)  // By a task other than the stage's own.

// The sample behind a stage's latest read. At the first stage, that read is the sample.
pub spec fn sample_read(history: [Access], stage: Int) -> Micros? {
  latest = history.last() else return none
  earlier = history[..history.size - 1]
  if latest is :read(reader, time) and reader == stage {
    if stage == 0 { time } else { sample_written(earlier, stage - 1) }
  } else {
    sample_read(earlier, stage)
  }
}

// The sample behind the latest write to the buffer after a stage.
pub spec fn sample_written(history: [Access], stage: Int) -> Micros? {
  latest = history.last() else return none
  earlier = history[..history.size - 1]
  match latest {
    :write(writer, _) if writer == stage => sample_read(earlier, stage)
    :overwrite(buffer) if buffer == stage => none
    else => sample_written(earlier, stage)
  }
}

// The sample's time and the output's time, for each write by the last stage that has a sample.
pub spec fn outputs(history: [Access], last_stage: Int) -> [(Micros, Micros)] {
  latest = history.last() else return []
  earlier = history[..history.size - 1]
  if latest is :write(writer, time)
      and writer == last_stage
      and sample_read(earlier, last_stage) is some(sample) {
    outputs(earlier, last_stage) + [(sample, time)]
  } else {
    outputs(earlier, last_stage)
  }
}
