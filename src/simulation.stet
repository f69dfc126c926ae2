// Runs a task set on the kernel, and turns each start and finish into the chains' reads and writes.
import bitset { BitSet }
import ./kernel { Kernel }
import ./micros { Micros }
import ./schedule
import ./task_set { TaskSet }
import ./tracker { Tracker }
import ./wiring { Use, accesses, is_used, stages_used }

// What a run observed, in the order of the set's chains and tasks.
pub data Outcome {
  end: Micros,
  chains: List<Tracker>,
  missed: List<BitSet>,  // For each task, the numbers of the jobs that missed their deadlines.
}

data Place { chain: Size, stage: Size }

// The stages that a task's jobs act on. This is worked out beforehand, so a run looks up no names.
type Role { reads: List<Place> = [], writes: List<Place> = [], overwrites: List<Place> = [] }

// True if the outcome has just the reads, writes and missed deadlines of the set's schedule.
pub spec fn Outcome.is_run_of(self, set: TaskSet) -> Bool {
  are_followed(@chains, set, @end)
    and @missed.size == set.tasks.size
    and every task, jobs in @missed {
      every job: Int {
        jobs.has(job) == schedule.is_missed(set.tasks, @end, task, job)
      }
    }
}

spec fn are_followed(trackers: [Tracker], set: TaskSet, time: Micros) -> Bool {
  trackers.size == set.chains.size and every at, tracker in trackers {
    tracker.stages.size == set.chains[at].tasks.size
      and tracker.history == accesses(set, set.chains[at], time)
  }
}

pub fn run(set: TaskSet, end: Micros) -> Outcome {
  claim result.end == end and result.is_run_of(set)

  run_watched(set, end, (_, _) => {})
}

// Calls `on_late` with the task and number of each job that finishes late. It can fail, to stop the
// run.
pub fn run_watched<E>(set: TaskSet, end: Micros, on_late: fn(Size, Size) fails E) -> Outcome {
  claim if succeeds { result.end == end and result.is_run_of(set) }

  roles = roles_in(set)
  var chains = set.chains.map(chain => Tracker.new(chain.tasks.size))
  var kernel = Kernel(set.tasks, end)
  while kernel.next_turn() is some(turn) {
    invariant kernel.tasks == set.tasks and kernel.end == end
    invariant are_followed(chains, set, kernel.now)

    spec before = chains
    role = roles[turn.task]
    prove every at, chain in set.chains {
      stages_of(role.reads, at) == stages_used(set, chain, turn.task, :read, chain.tasks.size)
        and stages_of(role.writes, at)
          == stages_used(set, chain, turn.task, :write, chain.tasks.size)
        and stages_of(role.overwrites, at)
          == stages_used(set, chain, turn.task, :overwrite, chain.tasks.size)
    }

    if turn.start is some(time) { read_all(edit chains, role.reads, time) }
    if turn.finish is some(time) {
      write_all(edit chains, role.writes, time)
      overwrite_all(edit chains, role.overwrites)
    }

    prove every at, chain in set.chains {
      chains[at].history
        == before[at].history
          + turn.events().flat_map(event => wiring.accesses_in(set, chain, event))
    }

    if turn.late_job is some(job) { on_late(turn.task, job) }
  }

  Outcome { end, chains, missed: kernel.missed_jobs() }
}

inline fn read_all(edit chains: List<Tracker>, places: [Place], time: Micros) {
  claim has_added(old chains, chains, places, :read, time)

  for done, place in places {
    invariant has_added(old chains, chains, places[..done], :read, time)

    chains[place.chain].read(place.stage, time)
  }
}

inline fn write_all(edit chains: List<Tracker>, places: [Place], time: Micros) {
  claim has_added(old chains, chains, places, :write, time)

  for done, place in places {
    invariant has_added(old chains, chains, places[..done], :write, time)

    chains[place.chain].write(place.stage, time)
  }
}

inline fn overwrite_all(edit chains: List<Tracker>, places: [Place]) {
  claim has_added(old chains, chains, places, :overwrite, 0)

  for done, place in places {
    invariant has_added(old chains, chains, places[..done], :overwrite, 0)

    chains[place.chain].overwrite(place.stage)
  }
}

// Each chain has had one access for each of its places, and no other.
spec fn has_added(
  before: [Tracker],
  after: [Tracker],
  places: [Place],
  use: Use,
  time: Micros,
) -> Bool {
  after.size == before.size and every chain, tracker in after {
    tracker.stages.size == before[chain].stages.size
      and tracker.history
        == before[chain].history + stages_of(places, chain).map(stage => use.at(stage, time))
  }
}

spec fn stages_of(places: [Place], chain: Int) -> [Size] {
  last = places.last() else return []
  earlier = stages_of(places[..places.size - 1], chain)
  if last.chain == chain { earlier + [last.stage] } else { earlier }
}

fn roles_in(set: TaskSet) -> List<Role> {
  claim are_cast(result, set, set.chains.size, 0)

  var roles = List.filled(set.tasks.size, Role {})
  for position, chain in set.chains {
    invariant are_cast(roles, set, position, 0)

    for stage in 0..chain.tasks.size {
      invariant are_cast(roles, set, position, stage)

      add_place(edit roles, set, Place { chain: position, stage })
    }
  }

  roles
}

// Gives a place to each task that uses it.
fn add_place(edit roles: List<Role>, set: TaskSet, place: Place) {
  require place.chain < set.chains.size and roles.size == set.tasks.size
  claim roles.size == old roles.size
  claim every task, role in roles {
    every use: Use {
      is_added = is_used(set, set.chains[place.chain], place.stage, task, use)
      role.places(use) == (old roles)[task].places(use) + if is_added { [place] } else { [] }
    }
  }

  chain = set.chains[place.chain]
  task = chain.tasks[place.stage]
  roles[task].reads.push(place)
  if set.buffer_after(chain, place.stage) is some(buffer) {
    roles[task].writes.push(place)
    for other, writer in set.tasks {
      if other != task and writer.writes.has(buffer) { roles[other].overwrites.push(place) }
    }
  } else if place.stage == chain.tasks.size - 1 {
    roles[task].writes.push(place)  // This is the chain's output.
  }
}

spec fn Role.places(self, use: Use) -> [Place] {
  match use {
    :read => @reads
    :write => @writes
    :overwrite => @overwrites
  }
}

// The roles have just the right places, up to this stage of this chain.
spec fn are_cast(roles: [Role], set: TaskSet, position: Int, stage: Size) -> Bool {
  roles.size == set.tasks.size and every task, role in roles {
    every use: Use {
      every at, chain in set.chains {
        count: Size = if at < position {
          chain.tasks.size
        } else if at == position {
          stage
        } else {
          0
        }

        stages_of(role.places(use), at) == stages_used(set, chain, task, use, count)
      }
    }
  }
}
