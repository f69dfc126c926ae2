// Recovers the reads and writes behind an age.
//
// A value only carries its source times, so this replays the run and follows the one sample. It
// doesn't use the tracker, and so it's a check on it too.
import ./kernel { Kernel }
import ./micros { Micros }
import ./task_set { Chain, TaskSet }
import ./tracker { Delay }

// One job on the way from a sample to an output.
pub data Visit { read_at: Micros, written_at: Micros }

// A job that has the sample, and the visits that brought it there.
data Carrier { earlier: List<Visit>, read_at: Micros }

// Returns a visit for each task of the chain, or none if that sample didn't lead to that output.
pub fn retrace(set: TaskSet, chain: Chain, age: Delay) -> List<Visit>? {
  last = chain.tasks.size - 1
  var carriers: List<Carrier?> = List.filled(chain.tasks.size, none)

  // For each stage, the way that the sample came to the buffer after it, while it's there.
  var buffered: List<List<Visit>?> = List.filled(chain.tasks.size, none)
  var kernel = Kernel(set.tasks, age.output)
  while kernel.next_turn() is some(turn) {
    if turn.start is some(time) and time >= age.sampled {
      for stage, owner in chain.tasks {
        if owner != turn.task { continue }
        carriers[stage] = if stage > 0 {
          buffered[stage - 1].map(earlier => Carrier { earlier, read_at: time })
        } else if time == age.sampled {
          Carrier { earlier: [], read_at: time }
        } else {
          none
        }
      }
    }

    if turn.finish is some(time) and time > age.sampled {
      for stage, owner in chain.tasks {
        is_written = if stage == last {
          time == age.output
        } else {
          set.buffer_after(chain, stage) is some(buffer) and set.tasks[turn.task].writes.has(buffer)
        }

        if is_written {
          buffered[stage] = if owner == turn.task {
            carriers[stage].map(job => job.way_until(time))
          } else {
            none
          }
        }
      }
    }
  }

  buffered[last]
}

fn Carrier.way_until(self, written_at: Micros) -> List<Visit> {
  @earlier + [Visit { read_at: @read_at, written_at }]
}
