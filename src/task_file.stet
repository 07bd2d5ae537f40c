// Reads the task file, whose lines look like this:
//
//     Fix login | 2h | due 2027-01-12 12:00 | review 4h | after Reproduce it
import graph
import ./notation
import ./records { LineError, Record }
import ./week { Task }

const usual_minimum = 30
const focus_minimum = 90

// What a line says, before its fields are checked against each other.
data Fields {
  estimate: Int,
  done: Int = 0,
  minimum: Int? = none,
  warm_up: Int? = none,
  needs_focus: Bool = false,
  not_before: Int = Int.min_value(),
  due: Int? = none,
  latest: Int? = none,
  is_firm: Bool = false,
  review: Int = 0,
  after: List<Text> = [],
}

// A task whose `after` is still a list of names.
data Entry { task: Task, after: List<Text> }

// Returns the tasks with each after those that it waits for. `warm_up` is for those that give none.
pub fn parse(text: Str, warm_up: Int) -> List<Task> {
  entries = records.parse(text).map(record => parse_entry(record, warm_up))
  waits_for = resolve_names(entries)
  order = graph.Graph.of_lists(waits_for).reverse_toposort() catch cycle {
    names = cycle.nodes.map(i => "\"{entries[i].task.name}\"").join(", ")
    message = "these tasks wait for each other in a circle: {names}"
    fail LineError { line: entries[cycle.nodes[0]].task.line, message }
  }

  var positions = List.filled(order.size, Size(0))
  for position, i in order { positions[i] = position }
  order.map(i => Task { ..entries[i].task, after: waits_for[i].map(earlier => positions[earlier]) })
}

// The order of these steps decides which message a line with several mistakes gets.
fn parse_entry(record: Record, usual_warm_up: Int) -> Entry {
  fields = read_fields(record)
  due = fields.due else fail record.error("the task needs a deadline, such as due 2027-01-15")
  check_dates(record, fields, due)
  check_lengths(record, fields)

  task = Task {
    name: record.name,
    line: record.line,
    estimate: fields.estimate,
    done: fields.done,
    minimum: fields.minimum else fields.default_minimum(),
    warm_up: fields.warm_up else usual_warm_up,
    needs_focus: fields.needs_focus,
    not_before: fields.not_before,
    due,
    latest: if fields.is_firm { due } else { fields.latest else Int.max_value() },
    review: fields.review,
  }

  Entry { task, after: fields.after }
}

fn read_fields(record: Record) -> Fields {
  first = record.fields.first() else fail record.error("expected NAME | ESTIMATE | due DATE")
  var fields = Fields { estimate: length(record, "the estimate", first) }, seen = Set<Text>()
  for field in record.fields[1..] {
    (word, value) = records.keyword(field)
    if not seen.add(word) and word != "after" { fail record.error("\"{word}\" is given twice") }
    match word {
      "due" => fields.due = notation.parse_end(value) else fail bad_date(record, value)
      "latest" => fields.latest = notation.parse_day_end(value)
        else fail record.error("latest should be a date with no time, not \"{value}\"")
      "firm" if value.is_empty() => fields.is_firm = true
      "from" => fields.not_before = notation.parse_start(value) else fail bad_date(record, value)
      "done" => fields.done = length(record, "done", value)
      "min" => fields.minimum = length(record, "min", value)
      "warm-up" => fields.warm_up = length(record, "warm-up", value)
      "review" => fields.review = length(record, "review", value)
      "after" => fields.after.push(value)
      "focus" if value.is_empty() => fields.needs_focus = true
      else => fail record.error(
        "expected due, latest, firm, from, done, min, warm-up, review, after or focus, not \"{field}\""
      )
    }
  }

  fields
}

fn check_dates(record: Record, fields: Fields, due: Int) {
  if fields.not_before >= due { fail record.error("\"from\" has to be before \"due\"") }
  latest = fields.latest else return
  if fields.is_firm {
    fail record.error("a task can't have both \"firm\" and \"latest\"")
  }

  if latest < due { fail record.error("\"latest\" can't be before \"due\"") }
}

fn check_lengths(record: Record, fields: Fields) {
  if fields.estimate == 0 { fail record.error("the estimate has to be at least 1m") }
  if fields.rest() <= 0 {
    fail record.error("\"done\" leaves nothing to plan: raise the estimate or remove the task")
  }

  minimum = fields.minimum else return
  if not (1 <= minimum <= fields.estimate) {
    fail record.error("min has to be from 1m to the estimate")
  }

  if minimum > fields.rest() {
    left = notation.length_text(fields.rest())
    fail record.error("\"done\" leaves {left}, which is under min: lower min or raise the estimate")
  }
}

fn Fields.rest(self) -> Int { @estimate - @done }

fn Fields.default_minimum(self) -> Int {
  min(@rest(), if @needs_focus { focus_minimum } else { usual_minimum })
}

fn length(record: Record, what: Str, text: Str) -> Int {
  notation.parse_length(text)
    else fail record.error("{what} should look like 45m, 2h or 1h30m, not \"{text}\"")
}

fn bad_date(record: Record, text: Str) -> LineError {
  record.error("expected a date such as 2027-01-15 or 2027-01-15 12:00, not \"{text}\"")
}

fn resolve_names(entries: [Entry]) -> List<List<Int>> {
  var positions = Map<Text, Int>()
  for i, entry in entries {
    if positions.get(entry.task.name) is some(first) {
      fail LineError {
        line: entry.task.line,
        message: "line {entries[first].task.line} has the same name",
      }
    }

    positions[entry.task.name] = i
  }

  entries.map(entry => entry.after.map(name => {
    positions.get(name)
      else fail LineError { line: entry.task.line, message: "no task is named \"{name}\"" }
  }))
}
