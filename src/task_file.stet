// Reads a task set from text. README.md describes the format.
import ./limits { Limits }
import ./micros { Micros, Span }
import ./task_set { Chain, Task, TaskSet }

pub data Mistake { line_number: Int, problem: Text }

// A mistake, before its line is known.
data Problem { text: Text }

const task_settings: List<Text> = [
  "period", "run", "priority", "offset", "deadline", "reads", "writes",
]

const budget_settings: List<Text> = ["age", "reaction"]

const name_characters = ascii_set_where(c => c.is_letter() or c.is_digit() or c is '_' | '-' | '.')

pub fn parse(text: Str) -> TaskSet {
  var tasks = List<Task>(), positions = Map<Text, Size>()
  var chain_lines = List<(Int, Str)>(), budget_lines = List<(Int, Str)>()

  // `lines` doesn't know that a lone CR ends a line.
  with_lf = text.trim_prefix("\u{feff}").replace("\r\n", "\n").replace("\r", "\n")
  for index, line in with_lf.lines() {
    (content, _) = line.cut('#')
    keyword = content.words().first() else continue
    rest = content.trim_start()[keyword.size..]
    {
      match keyword {
        "task" => {
          task = parse_task(rest)
          if positions.has(task.name) { fail Problem { text: "task {task.name} is defined twice" } }
          positions[task.name] = tasks.size
          tasks.push(task)
        }
        "chain" => chain_lines.push((index + 1, rest))
        "budget" => budget_lines.push((index + 1, rest))
        else => fail Problem { text: "a line begins with task, chain or budget, not {keyword}" }
      }
    } catch problem {
      fail Mistake { line_number: index + 1, problem: problem.text }
    }
  }

  // Chains and then budgets are read last, so that they can name what comes later in the file.
  var chains = List<Chain>(), chain_positions = Map<Text, Size>()
  for (line_number, rest) in chain_lines {
    chain = parse_chain(rest, positions) catch problem {
      fail Mistake { line_number, problem: problem.text }
    }

    if chain_positions.has(chain.name) {
      fail Mistake { line_number, problem: "chain {chain.name} is defined twice" }
    }

    chain_positions[chain.name] = chains.size
    chains.push(chain)
  }

  for (line_number, rest) in budget_lines {
    (position, budget) = parse_budget(rest, chain_positions) catch problem {
      fail Mistake { line_number, problem: problem.text }
    }

    edit chain = chains[position]
    if chain.budget != Limits {} {
      fail Mistake { line_number, problem: "chain {chain.name} has a budget already" }
    }

    chain.budget = budget
  }

  TaskSet { tasks, chains }
}

// Reads "NAME period=10ms run=1ms priority=3 ...".
fn parse_task(text: Str) -> Task {
  words = text.words().list()
  name = parse_name(words.first() else "")
  settings = parse_settings(words[1..], task_settings)
  period = parse_span("period", required(settings, "period"))
  priority = required(settings, "priority").to_int()
    else fail Problem { text: "priority has to be a whole number" }
  Task {
    name,
    period,
    run: parse_span("run", required(settings, "run")),
    priority,
    offset: if settings.get("offset") is some(value) { parse_time("offset", value) } else { 0 },
    deadline: if settings.get("deadline") is some(value) {
      parse_span("deadline", value)
    } else {
      period
    },
    reads: parse_buffers(settings, "reads"),
    writes: parse_buffers(settings, "writes"),
  }
}

// Reads "NAME: TASK -> TASK -> ...".
fn parse_chain(text: Str, positions: Map<Text, Size>) -> Chain {
  (name, some(path)) = text.cut(':')
    else fail Problem { text: "a chain is written as chain NAME: TASK -> TASK" }
  var tasks = List<Size>()
  for part in path.split_text("->") {
    task = parse_name(part.trim())
    tasks.push(positions.get(task) else fail Problem { text: "there is no task named {task}" })
  }

  Chain { name: parse_name(name.trim()), tasks }
}

// Reads "CHAIN age=10ms reaction=25ms", and returns the chain's position with its budget.
fn parse_budget(text: Str, chain_positions: Map<Text, Size>) -> (Size, Limits) {
  words = text.words().list()
  name = parse_name(words.first() else "")
  position = chain_positions.get(name) else fail Problem { text: "there is no chain named {name}" }
  settings = parse_settings(words[1..], budget_settings)
  if settings.is_empty() {
    fail Problem { text: "a budget needs an age, a reaction or both" }
  }

  var budget = Limits {}
  if settings.get("age") is some(value) { budget.age = parse_span("age", value) }
  if settings.get("reaction") is some(value) { budget.reaction = parse_span("reaction", value) }
  (position, budget)
}

// The first of `names` has to take a time, since it serves as the example in a message.
fn parse_settings(words: [Str], names: [Text]) -> Map<Text, Text> {
  var settings = Map<Text, Text>()
  for word in words {
    (key, some(value)) = word.cut('=')
      else fail Problem { text: "expected a setting such as {names[0]}=10ms, not {word}" }
    if not names.has(key) {
      fail Problem { text: "{key} isn't one of the settings: {names.join(", ")}" }
    }

    if settings.has(key) { fail Problem { text: "{key} is set twice" } }
    settings[key] = value
  }

  settings
}

fn required(settings: Map<Text, Text>, key: Str) -> Text {
  settings.get(key) else fail Problem { text: "{key} is missing" }
}

fn parse_name(text: Str) -> Text {
  if text.is_empty() { fail Problem { text: "a name is missing" } }
  if text.skip(0, name_characters) < text.size {
    fail Problem { text: "{text} isn't a name: use letters, digits and _ - ." }
  }

  text
}

fn parse_buffers(settings: Map<Text, Text>, key: Str) -> List<Text> {
  names = settings.get(key) else return []
  names.split(',').map(name => parse_name(name))
}

fn parse_time(key: Str, text: Str) -> Micros {
  micros.parse(text) else fail Problem {
    text: "{key} has to be a time such as 250us, 2.5ms or 1s, in whole microseconds up to 1e9s",
  }
}

fn parse_span(key: Str, text: Str) -> Span {
  Span.of(parse_time(key, text)) else fail Problem { text: "{key} can't be zero" }
}

// A task's priority, before and after. The task is a position in the set's list.
pub data Change { task: Size, from: Int, to: Int }

// Returns a text that `parse` has accepted, with these changes made and every other byte kept. The
// changes have to be in the order of their tasks.
pub fn with_changes(text: Str, changes: [Change]) -> Text {
  claim result == spliced(text, priority_places(text), changes, text.size)
  claim if changes.is_empty() { result == text }

  places = priority_places(text)
  var out = "", done = 0
  for at, change in changes {
    invariant every end in done..=text.size {
      spliced(text, places, changes[..at], end) == out.bytes + text.bytes[done..end]
    }

    place = places[change.task]
    out.add("{text[done..place.start]}{change.to}")
    done = place.end
  }

  out + text[done..]
}

// The text up to `end`, with each change's number in its task's place.
spec fn spliced(text: [u8], places: [Place], changes: [Change], end: Int) -> [u8] {
  last = changes.last() else return text.slice(0, end) else []
  place = places.get(last.task) else return []
  spliced(text, places, changes[..changes.size - 1], place.start)
    + "{last.to}".bytes
    + (text.slice(place.end, end) else [])
}

data Place { start: Size, end: Size }

const priority_key = "priority="
const number_characters = ascii_set("+-0123456789")
const line_endings = ascii_set("\r\n")

// Finds the value of each task's priority. No name can have an `=` in it, so outside comments, the
// key is written just once for each task.
fn priority_places(text: [u8]) -> List<Place> {
  // A place follows the key, and has nothing but signs and digits.
  claim every place in result {
    place.start <= place.end <= text.size
      and text[..place.start].ends_with(priority_key)
      and every at in place.start..place.end { number_characters.has(text[at]) }
  }

  var places = List<Place>(), at = 0
  while at < text.size {
    rest = text[at..]
    if rest[0] == '#' {
      at += rest.find_in(line_endings) else rest.size
    } else if rest.starts_with(priority_key) {
      start = at + priority_key.size
      at = text.skip(start, number_characters)
      places.push(Place { start, end: at })
    } else {
      at += 1
    }
  }

  places
}
