// The written-out task sets that tests share, and ways to vary one. samples.tests has random ones.

// The writer runs first, so each sample comes out in the period that it's taken in.
pub const drive = """
  task pedal period=10ms run=1ms priority=2 writes=position
  task motor period=10ms run=1ms priority=1 reads=position
  chain drive: pedal -> motor

  """

// Each task has a run time of its own, so a figure shows whose time it counts.
pub const heavy_drive = with_settings(drive, "pedal run=2ms; motor run=3ms")

// Two chains that compete for the processor, so a plan for one can slow the other.
pub const drive_and_stop = """
  task pedal period=20ms run=1ms priority=1 writes=position
  task torque period=20ms run=1ms priority=2 reads=position writes=request
  task motor period=20ms run=3ms priority=4 reads=request
  task radar period=20ms run=3ms priority=3 writes=range
  task brake period=10ms run=2ms priority=5 reads=range
  chain drive: pedal -> torque -> motor
  chain stop: radar -> brake

  """

pub const with_spare_budget =
  "{drive_and_stop}budget drive age=7ms\nbudget stop age=20ms reaction=35ms\n"

// An update of `drive` that has its priorities the wrong way round, as a person might type it.
pub const motor_first = [
  "# The motor now goes first.",
  "task pedal  period=10ms run=1ms priority=9  writes=position  # was priority=10",
  "task motor  period=10ms run=1ms reads=position priority=10#was priority=9",
  "",
  "chain drive: pedal -> motor",
].join("\r\n")

// Has the motor run before the pedal, so that it gets each sample a period late.
pub fn backward(set: Str) -> Text { with_settings(set, "motor priority=3") }

// Makes the times a thousand times as short, for tests that go a microsecond at a time.
pub fn in_micros(set: Str) -> Text { set.replace("ms", "us") }

// Changes or adds the settings of some tasks, as in "pedal run=2ms offset=1ms; motor priority=3".
pub fn with_settings(set: Str, changes: Str) -> Text {
  var lines = set.split('\n').map(line => copy line)
  for change in changes.split(';') {
    [name, ..] = change.words().list() else panic("a change begins with a task's name")
    at = lines.find_where(line => line.starts_with("task {name} ")) else panic("no such task")
    var words = lines[at].words().map(word => copy word)
    for setting in change.words().list()[1..] {
      words.retain(word => not word.starts_with("{setting.cut('=').0}="))
      words.push(setting)
    }

    lines[at] = words.join(" ")
  }

  lines.join("\n")
}

// Gives the tasks these priorities, in the order that they're listed, and changes no other byte.
pub fn with_priorities(set: Str, priorities: [Int]) -> Text {
  parts = set.split_text("priority=").list()
  if parts.size != priorities.size + 1 { panic("each task needs a priority") }
  var text = copy parts[0]
  for at, priority in priorities {
    rest = parts[at + 1]
    text.add("priority={priority}{rest[rest.skip(0, ascii_set("-0123456789"))..]}")
  }

  text
}
