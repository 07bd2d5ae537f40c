// How times and lengths are written, in the input files and in the report.
//
// A time is a count of minutes on the wall clock since the start of 1970-01-01, with no time zone.
import time { Date }

pub const minutes_per_day = 24 * 60

pub fn midnight(date: Date) -> Int { date.day_number() * minutes_per_day }

pub fn day_of(minute: Int) -> Int { minute.floor_div(minutes_per_day) }

// Reads 45m, 2h, 1h30m or 1.5h. Days are refused, since 1d might mean 8 hours or 24.
pub fn parse_length(text: Str) -> Int? {
  if not text.bytes.all(c => c is '0'..='9' | '.' | 'h' | 'm') { return none }
  micros = (try time.parse_duration(text)).micros()
  if micros % 1m.micros() != 0 { return none }
  micros / 1m.micros()
}

// Reads 9:30, 09:30 or 24:00, as minutes since midnight.
pub fn parse_clock(text: Str) -> Int? {
  (hour_digits, some(minute_digits)) = text.cut(':') else return none
  if hour_digits.size > 2 or minute_digits.size != 2 { return none }
  minute = try minute_digits.parse_digits(10)
  total = (try hour_digits.parse_digits(10)) * 60 + minute
  if minute < 60 and total <= minutes_per_day { total } else { none }
}

// Reads a date, which may have a time after it. Without one, it's the start of that day.
pub fn parse_start(text: Str) -> Int? { parse_time(text, 0) }

// The same, but a date by itself is the end of that day.
pub fn parse_end(text: Str) -> Int? { parse_time(text, minutes_per_day) }

// The end of a day that's given by its date alone.
pub fn parse_day_end(text: Str) -> Int? { midnight(try Date.parse(text)) + minutes_per_day }

fn parse_time(text: Str, default_clock: Int) -> Int? {
  spaced = text.replace("T", " ")
  match spaced.words().list() {
    [date] => midnight(try Date.parse(date)) + default_clock
    [date, clock] => midnight(try Date.parse(date)) + try parse_clock(clock)
    else => none
  }
}

pub fn length_text(minutes: Int) -> Text {
  if minutes < 60 { return "{minutes}m" }
  if minutes % 60 == 0 { "{minutes / 60}h" } else { "{minutes / 60}h{minutes % 60}m" }
}

const weekday_names: [Str; 7] = ["Mon", "Tue", "Wed", "Thu", "Fri", "Sat", "Sun"]

// Returns 1 for Monday to 7 for Sunday.
pub fn parse_weekday(text: Str) -> Int? {
  1 + try weekday_names.find_where(name => name.equals_no_case_ascii(text))
}

pub fn day_text(day: Int) -> Text {
  date = Date.from_day_number(day)
  "{weekday_names[date.weekday() - 1]} {date}"
}

// The time on the clock, counted from the start of `day`, so that its end is 24:00.
pub fn clock_text(day: Int, minute: Int) -> Text {
  clock = minute - day * minutes_per_day
  "{(clock / 60).zero_pad(2)}:{(clock % 60).zero_pad(2)}"
}

// A time at the very start of a day is shown as just that day.
pub fn start_text(minute: Int) -> Text {
  if time.DayNumber.of(day_of(minute)) is none { return time_text(day_of(minute) - 1, minute) }
  if is_midnight(minute) { day_text(day_of(minute)) } else { time_text(day_of(minute), minute) }
}

// A time at the very end of a day is shown as just that day.
pub fn end_text(minute: Int) -> Text {
  if is_midnight(minute) and time.DayNumber.of(day_of(minute) - 1) is some(day) {
    return day_text(day)
  }

  time_text(day_of(minute), minute)
}

fn is_midnight(minute: Int) -> Bool { minute % minutes_per_day == 0 }

fn time_text(day: Int, minute: Int) -> Text { "{day_text(day)} {clock_text(day, minute)}" }
