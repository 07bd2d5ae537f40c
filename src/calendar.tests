fn period(from: Str, to: Str) -> Span {
  (some(start), some(end)) =
    (notation.parse_start(from), notation.parse_end(to)) else panic("bad date")
  Span { start, end }
}

fn shown(span: Span) -> Text {
  day = day_of(span.start)
  "{notation.day_text(day)[..3]} {notation.clock_text(day, span.start)}-{notation.clock_text(day, span.end)}"
}

fn hours(text: Str, from: Str, to: Str) -> List<Text> {
  parse(text).hours_in(period(from, to)).map(shown)
}

fn meetings(text: Str) -> List<Text> {
  parse(text).meetings_in(period("2027-01-11", "2027-01-17")).map(meeting => {
    "{shown(meeting.span)} {meeting.name}{if meeting.is_optional { "?" } else { "" }}"
  })
}

fn error_in(text: Str) -> Text {
  _ = parse(text) catch e { return e.message }
  "no error"
}

test "the usual hours are nine to five on weekdays, cut to the period" {
  expect hours("", "2027-01-08 16:00", "2027-01-11 10:00") == ["Fri 16:00-17:00", "Mon 09:00-10:00"]
}

test "weekly hours replace the usual ones, and dated hours add to them" {
  expect hours(
    "hours sun-mon 8:00-12:00 13:00-14:00\nhours Mon 11:00-13:00",
    "2027-01-09",
    "2027-01-12",
  ) == ["Sun 08:00-12:00", "Sun 13:00-14:00", "Mon 08:00-14:00"]
  expect hours("hours 2027-01-09 10:00-12:00", "2027-01-08", "2027-01-10")
    == ["Fri 09:00-17:00", "Sat 10:00-12:00"]
}

test "meetings repeat on their weekdays, apart from exceptions" {
  expect meetings(
    "Sync | mon,wed-fri 09:30-09:45 | except 2027-01-13 2027-01-15\nDemo | 2027-01-12 15:00-16:00 | optional"
  ) == ["Mon 09:30-09:45 Sync", "Tue 15:00-16:00 Demo?", "Thu 09:30-09:45 Sync"]
}

test "a meeting with no times takes the whole day" {
  expect meetings("Away | 2027-01-01..2027-01-12")
    == ["Mon 00:00-24:00 Away", "Tue 00:00-24:00 Away"]
}

test "closed time isn't working hours, even if they're given for that date" {
  text = "Party | mon 12:00-19:00 | closed\nhours 2027-01-11 18:00-20:00\nLeave | 2027-01-12"
  expect hours(text, "2027-01-11", "2027-01-12")
    == ["Mon 09:00-12:00", "Mon 19:00-20:00", "Tue 09:00-17:00"]
  expect meetings(text) == ["Mon 12:00-19:00 Party", "Tue 00:00-24:00 Leave"]
}

test "mistakes are reported" {
  expect error_in(each("Standup mon 09:00-10:00", "hours mon")).starts_with("expected NAME | DAYS")
  expect error_in("a | monday 9:00-10:00")
    == `expected days such as tue, mon-fri or 2027-01-15, not "monday"`
  expect error_in("a | 2027-02-30") == `expected a date such as 2027-01-15, not "2027-02-30"`
  expect error_in("a | 2027-01-02..2027-01-01") == `"2027-01-02..2027-01-01" ends before it starts`
  expect error_in("a | mon 9:00") == `expected times such as 09:30-10:00, not "9:00"`
  expect error_in("a | mon 23:00-1:00")
    == `"23:00-1:00" has to end after it starts, on the same day`
  expect error_in("a | mon | maybe") == `expected closed, optional or except DATE, not "maybe"`
  expect error_in("a | mon | {each("closed | optional", "optional | closed")}")
    == "a meeting can't be both closed and optional"
}

test "an hours line is read as hours or refused, whatever its case and bars" {
  var line = ""
  for i in 0..5 { line.add(each("hours", "HOURS")[i..i + 1]) }
  for word in [each("mon", "mon-fri", "2027-01-11"), "10:00-12:00", each("", "11:00-12:00")] {
    line.add("{each(" ", "|", " | ")}{word}")
  }

  if error_in(line) == "no error" {
    expect meetings(line) == []
    expect hours("hours sun 9:00-10:00\n{line}", "2027-01-11", "2027-01-11") == ["Mon 10:00-12:00"]
  }
}

test "a meeting may have the word hours in a longer name" {
  name = each("Office hours", "Hours review")
  expect meetings("{name} | mon 10:00-11:00") == ["Mon 10:00-11:00 {name}"]
}
