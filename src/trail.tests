import ./plain
import ./samples
import ./sets { backward, heavy_drive, in_micros }
import ./simulation
import ./task_file

test "it finds the way from a sample to an output, and makes up none" {
  set = task_file.parse(backward(in_micros(heavy_drive)))
  expect retrace(set, [Target { chain: 0, age: Delay { sampled: 3, output: 13 } }])[0]
    == [Visit { read_at: 3, written_at: 5 }, Visit { read_at: 10, written_at: 13 }]

  (sampled, output) = each((0, 13), (3, 3), (3, 12), (3, 14), (3, 23))
  expect retrace(set, [Target { chain: 0, age: Delay { sampled, output } }])[0] is none
}

test "each age retraces to the jobs that the plain model finds" (seed: u64, end: u8) {
  set = samples.random_set(seed)
  jobs = plain.schedule(set.tasks, end)
  for position, tracker in simulation.run(set, end).chains {
    chain = set.chains[position]
    for found in [tracker.best_age, tracker.worst_age] {
      age = found else continue
      visits = retrace(set, [Target { chain: position, age }])[0] else panic("an age has no trail")
      expect visits[0].read_at == age.sampled and visits[visits.size - 1].written_at == age.output

      output = jobs.first_where(job => job.finish == age.output) else panic("no job ended then")
      path = plain.ancestry(set.tasks, jobs, chain, chain.tasks.size - 1, output)
        else panic("that job had no sample")
      expect visits.map(visit => (some(Int(visit.read_at)), some(Int(visit.written_at))))
        == path.map(job => (job.start, job.finish))
    }
  }
}

test "one replay finds every output's trail, and none for a wrong sample" (seed: u64, end: u8) {
  set = each(samples.random_set(seed), samples.crowded_set(seed))
  jobs = plain.schedule(set.tasks, end)
  var targets = List<Target>(), expected = List<List<Visit>?>()
  for position, chain in set.chains {
    for job in jobs {
      output = job.finish else continue
      path = plain.ancestry(set.tasks, jobs, chain, chain.tasks.size - 1, job) else continue
      way = path.filter_map(step => Visit { read_at: try step.start, written_at: try step.finish })
      for sampled in [way[0].read_at, way[0].read_at + 1, 0] {
        targets.push(Target { chain: position, age: Delay { sampled, output } })
        expected.push(if sampled == way[0].read_at { way } else { none })
      }
    }
  }

  expect retrace(set, targets) == expected
}
