// Reads the calendar, and lays it out over a span of time. Its lines look like this:
//
//     hours mon-fri 09:00-12:00 13:00-17:00
//     Standup | mon-fri 09:30-09:45 | optional | except 2027-01-12
//     Holiday | 2027-01-18 | closed
import time { Date }
import ./notation { day_of, minutes_per_day }
import ./records { Record }
import ./spans { Span }
import ./week { Meeting }

// Weekdays are 1 for Monday to 7 for Sunday, and dates are day numbers.
type Days = weekly(List<Int>) | dated(first: Int, last: Int)

// The same time on the clock, on each of some days.
data Slot { days: Days, clock: Span, except: Set<Int> = Set() }

// While the office is closed, nobody works, so reviews stop too.
data Event { name: Text, slot: Slot, is_optional: Bool, is_closed: Bool }

pub type Calendar { hours: List<Slot>, events: List<Event> }

const usual_hours = Slot {
  days: :weekly([1, 2, 3, 4, 5]),
  clock: Span { start: 9 * 60, end: 17 * 60 },
}

pub fn parse(text: Str) -> Calendar {
  var hours = List<Slot>(), events = List<Event>()
  for record in records.parse(text) {
    if record.fields.is_empty() {
      hours.append(parse_hours(record))
    } else {
      events.push(parse_event(record))
    }
  }

  // Extra hours on a date add to the usual week, and don't replace it.
  if not hours.any(slot => slot.days is :weekly(_)) { hours.push(usual_hours) }
  Calendar { hours, events }
}

fn parse_hours(record: Record) -> List<Slot> {
  words = record.name.words().list()
  if words.size < 3 or words[0] != "hours" {
    fail record.error("expected NAME | DAYS HH:MM-HH:MM, or hours DAYS HH:MM-HH:MM")
  }

  days = parse_days(record, words[1])
  words[2..].map(word => Slot { days, clock: parse_clock_span(record, word) })
}

fn parse_event(record: Record) -> Event {
  if record.name.equals_no_case_ascii("hours") {
    fail record.error(
      "a meeting can't be named \"{record.name}\". For working hours, leave out the |, "
        + "as in hours mon-fri 10:00-18:00"
    )
  }

  (days_text, clock_text) = record.fields[0].cut(' ')
  days = parse_days(record, days_text)
  whole_day = Span { start: 0, end: minutes_per_day }
  clock = if clock_text is some(text) { parse_clock_span(record, text) } else { whole_day }
  var except = Set<Int>(), is_optional = false, is_closed = false
  for field in record.fields[1..] {
    match records.keyword(field) {
      ("optional", "") => is_optional = true
      ("closed", "") => is_closed = true
      ("except", dates) if not dates.is_empty() =>
        except.extend(dates.words().map(date => parse_day(record, date)))
      else => fail record.error("expected closed, optional or except DATE, not \"{field}\"")
    }
  }

  if is_closed and is_optional {
    fail record.error("a meeting can't be both closed and optional")
  }

  Event { name: record.name, slot: Slot { days, clock, except }, is_optional, is_closed }
}

// Reads mon, mon-fri, mon,wed-fri, 2027-01-11 or 2027-01-11..2027-01-15.
fn parse_days(record: Record, text: Str) -> Days {
  if text.get(0) is some('0'..='9') {
    (from, to) = text.cut_text("..")
    (first, last) = (parse_day(record, from), parse_day(record, to else from))
    if last < first { fail record.error("\"{text}\" ends before it starts") }
    return :dated(first, last)
  }

  var weekdays = List<Int>()
  for part in text.split(',') {
    (from, to) = part.cut('-')
    (some(first), some(last)) = (notation.parse_weekday(from), notation.parse_weekday(to else from))
      else fail record.error("expected days such as tue, mon-fri or 2027-01-15, not \"{text}\"")

    // A range may run through the weekend, as sun-thu does.
    for step in 0..=(last - first).floor_mod(7) { weekdays.push((first - 1 + step) % 7 + 1) }
  }

  :weekly(weekdays)
}

fn parse_day(record: Record, text: Str) -> Int {
  date =
    Date.parse(text) else fail record.error("expected a date such as 2027-01-15, not \"{text}\"")
  date.day_number()
}

fn parse_clock_span(record: Record, text: Str) -> Span {
  (from, to) = text.cut('-')
  (some(start), some(end)) = (notation.parse_clock(from), notation.parse_clock(to else ""))
    else fail record.error("expected times such as 09:30-10:00, not \"{text}\"")
  if end <= start {
    fail record.error("\"{text}\" has to end after it starts, on the same day")
  }

  Span { start, end }
}

pub fn Calendar.slot_count(self) -> Int { @hours.size + @events.size }

pub spec fn Calendar.is_closed(self, minute: Int) -> Bool {
  any event in @events { event.is_closed and event.slot.has(minute) }
}

spec fn Slot.has(self, minute: Int) -> Bool {
  day = minute.floor_div(minutes_per_day)
  @days.includes(day)
    and not @except.has(day)
    and @clock.start <= minute - day * minutes_per_day < @clock.end
}

// Day 0 was a Thursday.
spec fn Days.includes(self, day: Int) -> Bool {
  match self {
    :weekly(weekdays) => weekdays.has((day + 3).floor_mod(7) + 1)
    :dated(first, last) => first <= day <= last
  }
}

// The working hours that are inside `period`, in order and apart. Closed time isn't among them.
pub fn Calendar.hours_in(self, period: Span) -> List<Span> {
  claim every minute: Int {
    if spans.covers(result, minute) { not @is_closed(minute) }
  }

  whole = @hours.flat_map(slot => slot.spans_in(period))
  inside =
    whole.map(span => Span { start: max(span.start, period.start), end: min(span.end, period.end) })

  closed = @events.filter(event => event.is_closed).flat_map(event => event.slot.spans_in(period))
  spans.without(inside, closed)
}

// The meetings that overlap `period`, in order of their starts.
pub fn Calendar.meetings_in(self, period: Span) -> List<Meeting> {
  var meetings = List<Meeting>()
  for event in @events {
    for span in event.slot.spans_in(period) {
      meetings.push(Meeting { name: event.name, span, is_optional: event.is_optional })
    }
  }

  meetings.sorted_by(meeting => meeting.span.start)
}

fn Slot.spans_in(self, period: Span) -> List<Span> {
  claim every minute in period.start..period.end {
    if @has(minute) { spans.covers(result, minute) }
  }

  var found = List<Span>()
  for day in day_of(period.start)..day_of(period.end - 1) + 1 {
    invariant every minute in period.start..min(period.end, day * minutes_per_day) {
      if @has(minute) { spans.covers(found, minute) }
    }

    if not @days.has(day) or @except.has(day) { continue }
    span = Span {
      start: day * minutes_per_day + @clock.start,
      end: day * minutes_per_day + @clock.end,
    }

    if span.overlaps(period) { found.push(span) }
  }

  found
}

fn Days.has(self, day: Int) -> Bool {
  claim result == @includes(day)

  match self {
    :weekly(weekdays) => weekdays.has(Date.from_day_number(day).weekday())
    :dated(first, last) => first <= day <= last
  }
}
