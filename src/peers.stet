// Orders the jobs of tasks that share a priority: by release, and then by the task listed first.
//
// That order doesn't depend on when the jobs run. Tasks with the same cadence simply take turns, so
// they form a ring, and only one job of each ring is in the heap.
import ./micros
import ./timers { Cadence }

// A task is named by its position in the list that the peers were made from.
data Job { release: Int, task: Size }

// The job that follows a task's own in its ring is released `gap` later, and is of the task `next`.
data Link { next: Size, gap: Int }

pub type Peers {
  links: List<Link>,
  heads: Heap<Job>,
  pub readonly cadences: ProofOnly<List<Cadence>>,
  pub readonly releases: ProofOnly<List<Int>>,  // Of each task's oldest unfinished job.
}
  claim @links.size > 0 and @links.size == @cadences.size == @releases.size
  claim are_linked(@links, @cadences)
  claim is_heap(@heads.items(), is_ahead) and are_heads(@heads.items(), @cadences, @links.size)
  claim every head in @heads.items() { leads_ring(head, @cadences, @releases) }

pub fn Peers.new(cadences: [Cadence]) -> Peers {
  proved require cadences.size > 0
  claim result.cadences == cadences and result.releases.size == cadences.size
  claim every task, cadence in cadences { result.releases[task] == cadence.offset }

  spec releases = cadences.map(cadence => Int(cadence.offset))
  var links = List<Link>(), heads = Heap<Job>(), lasts = Map<Cadence, Size>()
  for task, cadence in cadences {
    invariant links.size == task and are_linked(links, cadences)
    invariant is_heap(heads.items(), is_ahead) and are_heads(heads.items(), cadences, task)
    invariant every key, last in lasts { last < task and cadences[last] == key }
    invariant every done in 0..task { lasts.get(cadences[done]) is some(last) and done <= last }

    if lasts.get(cadence) is some(last) {
      links.push(links[last])
      links[last] = Link { next: task, gap: 0 }
    } else {
      links.push(Link { next: task, gap: cadence.period })
      heads.push(Job { release: cadence.offset, task }, is_ahead)
    }

    lasts[cadence] = task
  }

  Peers { links, heads, cadences: proof_only(cadences), releases: proof_only(releases) }
}

// Returns the task whose job is next, which may not have been released yet.
pub inline fn Peers.first(self) -> Size {
  claim is_first(@releases, result)

  @head().task
}

// The next job, which is this task's, has finished.
pub inline fn Peers.advance(edit self, task: Size) {
  proved require is_first(@releases, task) and @releases[task] <= micros.max_micros
  claim @cadences == old @cadences
  claim @releases
    == (old @releases).with_item_at(task, old @releases[task] + @cadences[task].period)

  proof heap_root_is_minimum(@heads.items(), is_ahead)
  prove @heads.items()[0].task == task
  link = @links[task]
  @heads.replace_first(Job { release: @head().release + link.gap, task: link.next }, is_ahead)
  @releases = proof_only(@releases.with_item_at(task, @releases[task] + @cadences[task].period))
}

inline fn Peers.head(self) -> Job { @heads.peek() else panic("there's a task") }

fn is_ahead(a: Job, b: Job) -> Bool {
  a.release < b.release or (a.release == b.release and a.task < b.task)
}

pub spec fn is_first(releases: [Int], task: Int) -> Bool {
  0 <= task < releases.size and every other, release in releases {
    release > releases[task] or (release == releases[task] and other >= task)
  }
}

// Each task leads to the next that has its cadence, and the last leads back to the first.
spec fn are_linked(links: [Link], cadences: [Cadence]) -> Bool {
  links.size <= cadences.size and every task, link in links {
    link.next < links.size
      and cadences[link.next] == cadences[task]
      and link.gap == (if link.next > task { 0 } else { cadences[task].period })
      and every other in 0..links.size {
        if cadences[other] == cadences[task] {
          if link.next > task {
            other <= task or other >= link.next
          } else {
            link.next <= other <= task
          }
        }
      }
  }
}

// Each ring of the first `count` tasks has exactly one head.
spec fn are_heads(heads: [Job], cadences: [Cadence], count: Size) -> Bool {
  count <= cadences.size
    and (every head in heads { head.task < count })
    and (every task in 0..count {
      any head in heads { cadences[head.task] == cadences[task] }
    })
    and every at, head in heads {
      every earlier in 0..at { cadences[heads[earlier].task] != cadences[head.task] }
    }
}

// The tasks that are listed before the head have had their turn, and the others haven't.
spec fn leads_ring(head: Job, cadences: [Cadence], releases: [Int]) -> Bool {
  releases.size == cadences.size and head.task < cadences.size and every task, cadence in cadences {
    if cadence == cadences[head.task] {
      releases[task] == head.release + if task < head.task { cadence.period } else { 0 }
    }
  }
}
