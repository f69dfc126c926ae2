// Reads a task set from text. README.md describes the format.
import ./micros { Micros, Span }
import ./task_set { Chain, Task, TaskSet }

pub data Mistake { line_number: Int, problem: Text }

// A mistake, before its line is known.
data Problem { text: Text }

const setting_names: List<Text> = [
  "period", "run", "priority", "offset", "deadline", "reads", "writes",
]

const name_characters = ascii_set_where(c => c.is_letter() or c.is_digit() or c is '_' | '-' | '.')

pub fn parse(text: Str) -> TaskSet {
  var tasks = List<Task>(), positions = Map<Text, Size>()
  var chain_lines = List<(Int, Str)>()

  // `lines` doesn't know that a lone CR ends a line.
  with_lf = text.trim_prefix("\u{feff}").replace("\r\n", "\n").replace("\r", "\n")
  for index, line in with_lf.lines() {
    (content, _) = line.cut('#')
    keyword = content.words().first() else continue
    rest = content.trim_start()[keyword.size..]
    {
      match keyword {
        "task" => {
          task = parse_task(rest)
          if positions.has(task.name) { fail Problem { text: "task {task.name} is defined twice" } }
          positions[task.name] = tasks.size
          tasks.push(task)
        }
        "chain" => chain_lines.push((index + 1, rest))
        else => fail Problem { text: "a line begins with task or chain, not {keyword}" }
      }
    } catch problem {
      fail Mistake { line_number: index + 1, problem: problem.text }
    }
  }

  // Chains are read last, so that they can name tasks that come later in the file.
  var chains = List<Chain>(), chain_names = Set<Text>()
  for (line_number, rest) in chain_lines {
    chain = parse_chain(rest, positions) catch problem {
      fail Mistake { line_number, problem: problem.text }
    }

    if not chain_names.add(chain.name) {
      fail Mistake { line_number, problem: "chain {chain.name} is defined twice" }
    }

    chains.push(chain)
  }

  TaskSet { tasks, chains }
}

// Reads "NAME period=10ms run=1ms priority=3 ...".
fn parse_task(text: Str) -> Task {
  words = text.words().list()
  name = parse_name(words.first() else "")
  settings = parse_settings(words[1..])
  period = parse_span("period", required(settings, "period"))
  priority = required(settings, "priority").to_int()
    else fail Problem { text: "priority has to be a whole number" }
  Task {
    name,
    period,
    run: parse_span("run", required(settings, "run")),
    priority,
    offset: if settings.get("offset") is some(value) { parse_time("offset", value) } else { 0 },
    deadline: if settings.get("deadline") is some(value) {
      parse_span("deadline", value)
    } else {
      period
    },
    reads: parse_buffers(settings, "reads"),
    writes: parse_buffers(settings, "writes"),
  }
}

// Reads "NAME: TASK -> TASK -> ...".
fn parse_chain(text: Str, positions: Map<Text, Size>) -> Chain {
  (name, some(path)) = text.cut(':')
    else fail Problem { text: "a chain is written as chain NAME: TASK -> TASK" }
  var tasks = List<Size>()
  for part in path.split_text("->") {
    task = parse_name(part.trim())
    tasks.push(positions.get(task) else fail Problem { text: "there is no task named {task}" })
  }

  Chain { name: parse_name(name.trim()), tasks }
}

fn parse_settings(words: [Str]) -> Map<Text, Text> {
  var settings = Map<Text, Text>()
  for word in words {
    (key, some(value)) = word.cut('=')
      else fail Problem { text: "expected a setting such as period=10ms, not {word}" }
    if not setting_names.has(key) {
      fail Problem { text: "{key} isn't one of the settings: {setting_names.join(", ")}" }
    }

    if settings.has(key) { fail Problem { text: "{key} is set twice" } }
    settings[key] = value
  }

  settings
}

fn required(settings: Map<Text, Text>, key: Str) -> Text {
  settings.get(key) else fail Problem { text: "{key} is missing" }
}

fn parse_name(text: Str) -> Text {
  if text.is_empty() { fail Problem { text: "a name is missing" } }
  if text.skip(0, name_characters) < text.size {
    fail Problem { text: "{text} isn't a name: use letters, digits and _ - ." }
  }

  text
}

fn parse_buffers(settings: Map<Text, Text>, key: Str) -> List<Text> {
  names = settings.get(key) else return []
  names.split(',').map(name => parse_name(name))
}

fn parse_time(key: Str, text: Str) -> Micros {
  micros.parse(text) else fail Problem {
    text: "{key} has to be a time such as 250us, 2.5ms or 1s, in whole microseconds up to 1e9s",
  }
}

fn parse_span(key: Str, text: Str) -> Span {
  Span.of(parse_time(key, text)) else fail Problem { text: "{key} can't be zero" }
}
