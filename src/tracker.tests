fn Tracker.job(edit self, stage: Size, start: Micros, finish: Micros) {
  @read(stage, start)
  @write(stage, finish)
}

test "an output's age counts from the start of the job that took the sample" {
  var tracker = Tracker.new(2)
  tracker.job(0, 10, 12)
  tracker.job(1, 15, 19)
  tracker.job(1, 25, 29)
  expect tracker.best_age == Delay { sampled: 10, output: 19 }
  expect tracker.worst_age == Delay { sampled: 10, output: 29 }
  expect tracker.worst_reaction is none
}

test "a job keeps the value that it read, though a newer one comes while it runs" {
  var tracker = Tracker.new(2)
  tracker.job(0, 0, 1)
  tracker.read(1, 2)
  tracker.job(0, 3, 4)
  tracker.write(1, 5)
  expect tracker.worst_age == Delay { sampled: 0, output: 5 }
}

test "a job that started before any sample came has no age" {
  var tracker = Tracker.new(2)
  tracker.read(1, 0)
  tracker.job(0, 1, 2)
  tracker.write(1, 3)
  expect tracker.best_age is none and tracker.worst_age is none
}

test "a reaction counts from the last sample that got through, across any that were lost" {
  var tracker = Tracker.new(2)
  tracker.job(0, 0, 1)
  tracker.job(1, 1, 2)
  tracker.job(0, 10, 11)
  tracker.job(0, 20, 21)
  tracker.job(1, 21, 22)
  expect tracker.worst_reaction == Delay { sampled: 0, output: 22 }
  expect tracker.overwritten_unread(0) == 1
}

test "a sample is lost to another writer, unless it's published again and then read" {
  var tracker = Tracker.new(3)
  tracker.job(0, 0, 1)
  tracker.job(1, 1, 2)
  expect tracker.overwritten_unread(1) == 0
  tracker.overwrite(1)
  tracker.job(2, 3, 4)
  expect tracker.overwritten_unread(1) == 1 and tracker.worst_age is none
  tracker.job(1, 5, 6)
  tracker.job(2, 6, 7)
  expect tracker.overwritten_unread(1) == 0 and tracker.worst_age == Delay { sampled: 0, output: 7 }
}
