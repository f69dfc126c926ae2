// Runs a task set on the kernel, and turns each start and finish into the chains' reads and writes.
import bitset { BitSet }
import ./kernel { Kernel }
import ./micros { Micros }
import ./task_set { TaskSet }
import ./tracker { Tracker }

// What a run observed, in the order of the set's chains and tasks.
pub data Outcome {
  end: Micros,
  chains: List<Tracker>,
  missed: List<BitSet>,  // For each task, the numbers of the jobs that missed their deadlines.
}

data Place { chain: Size, stage: Size }

// The stages that a task's jobs act on. This is worked out beforehand, so a run looks up no names.
type Role { reads: List<Place> = [], writes: List<Place> = [], overwrites: List<Place> = [] }

pub fn run(set: TaskSet, end: Micros) -> Outcome {
  run_watched(set, end, (_, _) => {})
}

// Calls `on_late` with the task and number of each job that finishes late. It can fail, to stop the
// run.
pub fn run_watched<E>(set: TaskSet, end: Micros, on_late: fn(Size, Size) fails E) -> Outcome {
  roles = roles_in(set)
  var chains = set.chains.map(chain => Tracker.new(chain.tasks.size))
  var kernel = Kernel(set.tasks, end)
  while kernel.next_turn() is some(turn) {
    role = roles[turn.task]
    if turn.start is some(time) {
      for place in role.reads { chains[place.chain].read(place.stage, time) }
    }

    if turn.finish is some(time) {
      for place in role.writes { chains[place.chain].write(place.stage, time) }
      for place in role.overwrites { chains[place.chain].overwrite(place.stage) }
    }

    if turn.late_job is some(job) { on_late(turn.task, job) }
  }

  Outcome { end, chains, missed: kernel.missed_jobs() }
}

fn roles_in(set: TaskSet) -> List<Role> {
  var roles = List.filled(set.tasks.size, Role {})
  for position, chain in set.chains {
    for stage, task in chain.tasks {
      place = Place { chain: position, stage }
      roles[task].reads.push(place)
      if set.buffer_after(chain, stage) is some(buffer) {
        roles[task].writes.push(place)
        for other, writer in set.tasks {
          if other != task and writer.writes.has(buffer) { roles[other].overwrites.push(place) }
        }
      } else if stage == chain.tasks.size - 1 {
        roles[task].writes.push(place)  // This is the chain's output.
      }
    }
  }

  roles
}
