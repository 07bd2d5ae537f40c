test "lengths are whole minutes, in hours and minutes" {
  expect parse_length(each("90m", "1h30m", "1.5h")) == 90
  expect parse_length(each("", "90", "1d", "-5m", "1h30", "0.5m", "30s", "9999999999999999999h"))
    is none
}

test "a length reads back as it's written" (minutes: u32) {
  expect parse_length(length_text(minutes)) == minutes
}

test "a clock runs from 0:00 to 24:00" {
  expect parse_clock("0:00") == 0 and parse_clock("09:30") == 570 and parse_clock("24:00") == 1440
  expect parse_clock(each("24:01", "9:60", "9:5", "9", ":30", "-1:00", "009:00")) is none
}

test "a date by itself means the whole day" {
  expect parse_start("1970-01-02") == 1440 and parse_end("1970-01-02") == 2880
  expect parse_end(each("1970-01-02 01:00", "1970-01-02T1:00")) == 1500
  expect parse_end(each("", "2027-02-29", "fri", "2027-01-08 noon", "2027-01-08 9:00 x")) is none
}

test "times are shown with their weekday, even at the ends of the calendar" {
  expect parse_start("2027-01-11").map(start_text) == "Mon 2027-01-11"
  expect parse_end("2027-01-17").map(end_text) == "Sun 2027-01-17"
  expect parse_end("1969-12-31 09:05").map(end_text) == "Wed 1969-12-31 09:05"
  expect parse_end("9999-12-31").map(start_text) == "Fri 9999-12-31 24:00"
  expect parse_start("0000-01-01").map(end_text) == "Sat 0000-01-01 00:00"
}
