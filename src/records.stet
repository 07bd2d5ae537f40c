// What the task file and the calendar share: a record on each line, with | between its fields.
import unicode

pub data Record { line: Int, name: Text, fields: List<Text> }

pub data LineError { line: Int, message: Text }

pub fn parse(text: Str) -> List<Record> {
  var records = List<Record>()
  plain = text.replace("\r\n", "\n").replace("\r", "\n")
  for index, indented in plain.lines() {
    line = without_indent(indented)
    match kind_of(line) {
      :record => {}
      :blank | :comment => continue
      :unclear => fail LineError {
        line: index + 1,
        message: "put a space after the # for a comment, or else remove the #",
      }
    }

    parts = line.split('|').map(part => part.words().list().join(" "))
    if parts[0].is_empty() {
      fail LineError { line: index + 1, message: "the name is missing" }
    }

    fields = parts[1..].filter(field => not field.is_empty())
    records.push(Record { line: index + 1, name: parts[0], fields })
  }

  records
}

// Unlike `trim_start`, this knows no-break spaces, byte-order marks and Unicode's other blanks.
fn without_indent(line: Str) -> Str { unicode.split_prefix_where(line, c => "{c}".is_blank()).1 }

// An unclear line, such as "#ABC-12 Fix | 2h", may be a record or one that was commented out.
type LineKind = blank | comment | record | unclear

fn kind_of(line: Str) -> LineKind {
  if line.is_blank() { return :blank }
  rest = line.strip_prefix("#") else return :record
  match rest.chars.first() {
    some('0'..='9') => :record  // A name may begin with an issue's number, as in "#412 Fix login".
    some(next) if line.has('|') and not next.is_space() and next != '#' => :unclear
    else => :comment
  }
}

pub fn Record.error(self, message: Str) -> LineError { LineError { line: @line, message } }

// Splits "due 2027-01-08" into its keyword and its value, which may be empty.
pub fn keyword(field: Str) -> (Str, Str) {
  (word, value) = field.cut(' ')
  (word, value else "")
}

test "blank lines, comments and extra spaces are skipped" {
  expect parse("\u{feff}# note\r\n\r\n# off | 1h\n #12  Fix\tit | 1h || due x |\n")
    == [Record { line: 4, name: "#12 Fix it", fields: ["1h", "due x"] }]
}

expect parse("\n| 1h") fails LineError { line: 2, message: "the name is missing" }

table LineEnd | text: Str {
  lf          | "\n"
  cr_lf       | "\r\n"
  cr          | "\r"
}

test "each record is read, with its line, however the lines end" (lines: List<(Bool, LineEnd)>) {
  var text = "", expected = List<Record>()
  for i, (is_record, end) in lines {
    text.add("{if is_record { "a | b" } else { "# note" }}{end.text}")
    if is_record {
      expected.push(Record { line: i + 1, name: "a", fields: ["b"] })
    }
  }

  expect parse(text) == expected
}

test "a line with fields is only dropped if white space or # follows its #" {
  next = each(List.filled_by(128, code => Char(u8(code))) + "é٣\u{a0}\u{feff}".char_list())
  if next is '\n' | '\r' { return }
  text = "# note\n{each("", " \t")}#{next}{each("a | b", "|")}"
  if next.is_space() or next == '#' {
    expect parse(text) == []
  } else if next is '0'..='9' {
    expect parse(text).map(record => record.line) == [2]
  } else {
    expect parse(text) fails LineError { line: 2, .. }
  }
}

expect parse(each("#", "#note", "#hours mon 09:00-10:00")) == []

table Indent            | text: Str {
  space                 | " "
  tab                   | "\t"
  no_break_space        | "\u{a0}"
  byte_order_mark       | "\u{feff}"
  narrow_no_break_space | "\u{202f}"
  wide_space            | "\u{3000}"
  zero_width_space      | "\u{200b}"
}

fn reading_of(text: Str) -> Text {
  "{parse(text)}" catch e { "{e.line}: {e.message}" }
}

test "no white space at its start changes how a line is read" (indent: List<Indent>) {
  above = each("", "a | b\n")
  line = each("", "# a | b", "#note", "#1 a | b", "#a | b", "a | b", "| b", "hours mon")
  expect reading_of("{above}{indent.map(blank => blank.text).join("")}{line}")
    == reading_of("{above}{line}")
}
