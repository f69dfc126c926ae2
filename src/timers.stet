// Releases each task once a period.
import bitset { BitSet }
import ./micros { Micros, Span }

// When a task's jobs are released.
pub data Cadence { period: Span, offset: Micros }

// Tasks with the same cadence share a timer, and are released together.
type Timer { cadence: Cadence, ranks: BitSet }

data Alarm { time: Int, timer: Size }

// A task's rank is its position in the list that the timers were made from.
pub type Timers {
  timers: List<Timer>,
  alarms: Heap<Alarm>,
  pub readonly cadences: ProofOnly<List<Cadence>>,
  pub readonly horizon: ProofOnly<Int>,  // Every release before this time has been made.
}
  claim is_grouped(@timers, @cadences, @cadences.size)
  claim is_heap(@alarms.items(), is_sooner) and is_armed(@timers.size, @alarms.items())
  claim every alarm in @alarms.items() { is_set(alarm, @timers, @horizon) }

pub fn Timers.new(cadences: [Cadence]) -> Timers {
  claim result.cadences == cadences and result.horizon == 0

  var timers = List<Timer>(), alarms = Heap<Alarm>(), positions = Map<Cadence, Size>()
  for rank, cadence in cadences {
    invariant is_grouped(timers, cadences, rank)
    invariant is_heap(alarms.items(), is_sooner) and is_armed(timers.size, alarms.items())
    invariant every key, at in positions { at < timers.size and timers[at].cadence == key }

    timer = positions.get_or_insert(cadence, timers.size)
    if timer == timers.size {
      proof first_release(cadence)
      timers.push(Timer { cadence, ranks: BitSet.new() })
      alarms.push(Alarm { time: cadence.offset, timer }, is_sooner)
    }

    timers[timer].ranks.add(rank)
  }

  Timers { timers, alarms, cadences: proof_only(cadences), horizon: proof_only(0) }
}

// Adds the tasks that are released at `now` to `ready`. Returns the time of the next release, or
// `end` if that's sooner.
pub fn Timers.release(edit self, now: Micros, end: Micros, edit ready: BitSet) -> Micros {
  proved require now == @horizon and now < end
  claim now < result <= end and @horizon == result and @cadences == old @cadences
  claim every rank: Int {
    ready.has(rank) == ((old ready).has(rank) or is_released(@cadences, rank, now))
  }

  // No release is skipped.
  claim every cadence in @cadences { is_quiet(cadence, now + 1, result) }

  while @alarms.peek() is some(first) and first.time <= now {
    invariant is_heap(@alarms.items(), is_sooner) and is_armed(@timers.size, @alarms.items())
    invariant every alarm in @alarms.items() {
      is_set(alarm, @timers, now)
        or (is_set(alarm, @timers, now + 1) and ready.has_all(@timers[alarm.timer].ranks))
    }

    invariant every rank: Int {
      if ready.has(rank) {
        (old ready).has(rank) or is_released(@cadences, rank, now)
      } else {
        not (old ready).has(rank)
      }
    }

    timer = @timers[first.timer]
    proof following_release(timer.cadence, now)
    ready.add_all(timer.ranks)
    @alarms.replace_first(Alarm { ..first, time: first.time + timer.cadence.period }, is_sooner)
  }

  proof heap_root_is_minimum(@alarms.items(), is_sooner)
  horizon = min(@alarms.peek()?.time else end, end)
  @horizon = proof_only(horizon)
  horizon
}

fn is_sooner(a: Alarm, b: Alarm) -> Bool { a.time < b.time }

pub spec fn is_release(cadence: Cadence, time: Int) -> Bool {
  opaque
  time >= cadence.offset and (time - cadence.offset) % cadence.period == 0
}

pub spec fn is_released(cadences: [Cadence], rank: Int, time: Int) -> Bool {
  0 <= rank < cadences.size and is_release(cadences[rank], time)
}

pub spec fn is_quiet(cadence: Cadence, from: Int, until: Int) -> Bool {
  every time in from..until { not is_release(cadence, time) }
}

// True if `time` is the first release at or after `from`.
pub spec fn is_next_release(cadence: Cadence, from: Int, time: Int) -> Bool {
  from <= time and is_release(cadence, time) and is_quiet(cadence, from, time)
}

proof fn first_release(cadence: Cadence) { claim is_next_release(cadence, 0, cadence.offset) }

pub proof fn following_release(cadence: Cadence, time: Int) {
  require is_release(cadence, time)
  claim is_next_release(cadence, time + 1, time + cadence.period)
}

// Each of the first `count` tasks has a timer, and a timer has only tasks with its cadence.
spec fn is_grouped(timers: [Timer], cadences: [Cadence], count: Size) -> Bool {
  (every rank in 0..count {
    any timer in timers { timer.ranks.has(rank) }
  })
    and every timer in timers {
      every rank: Int {
        if timer.ranks.has(rank) {
          0 <= rank < cadences.size and cadences[rank] == timer.cadence
        }
      }
    }
}

// Each timer has an alarm.
spec fn is_armed(count: Int, alarms: [Alarm]) -> Bool {
  every timer in 0..count {
    any alarm in alarms { alarm.timer == timer }
  }
}

spec fn is_set(alarm: Alarm, timers: [Timer], from: Int) -> Bool {
  alarm.timer < timers.size and is_next_release(timers[alarm.timer].cadence, from, alarm.time)
}
