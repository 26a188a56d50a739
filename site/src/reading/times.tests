fn when(text: Str, order: DateOrder = :month_first) -> Text {
  written = read_when(text, order) else return "unreadable"
  seconds = written.second_of_day else return "{written.date}"
  "{written.date} {time.TimeOfDay.from_ms_since_midnight(seconds * 1000)}"
}

test "a date and a time are read in their usual spellings" {
  text = each(
    "2025-03-04 20:15",
    "2025-03-04T20:15:00",
    "2025/3/4 20:15",
    "3/4/25 8:15 PM",
    "3/4/2025, 8:15pm",
    "4 Mar 2025 20:15",
    "March 4, 2025 8:15:00\u{202f}PM",
  )
  expect when(text) == "2025-03-04 20:15:00"
}

test "the order of day and month is the caller's choice" {
  expect when("3/4/25") == "2025-03-04"
  expect when("3.4.2025", order: :day_first) == "2025-04-03"
  expect when("13/4/25") == "unreadable"
}

test "twelve o'clock is midnight in the morning and noon after it" {
  expect when("3/4/25 12:05 am") == "2025-03-04 00:05:00"
  expect when("3/4/25 12:05 pm") == "2025-03-04 12:05:00"
  expect when(each("3/4/25 24:05", "3/4/25 13:05 pm", "2025-02-30", "20:15", "")) == "unreadable"
}

test "an offset from UTC is kept" {
  expect read_when("2025-03-04T20:15:00-05:00", :day_first)?.offset == -5 * hour
}

test "a length is read in its usual spellings" {
  expect read_length(each("01:30:00", "90:00", "1h 30m", "90 min", "90", "90.0"), 1m) == 5400
  expect read_length("90", 1s) == 90
  expect read_length("00:00:00", 1m) == 1
  expect read_length(each("long", "-5", "25h", "9999999999999999:00"), 1m) is none
}

test "no text makes the readers panic" (text: Text, order: DateOrder) {
  _ = read_when(text, order)
  _ = read_length(text, 1m)
}

type Hour = Int where 0 <= it <= 23
type Minute = Int where 0 <= it <= 59

// Whatever comes after the start, a span of time mustn't be moved to some other instant.
test "a range is never read as a time, however it's joined and however it ends" (
  from: (Hour, Minute),
  to: (Hour, Minute),
) {
  (hours, minutes) = (to.0.zero_pad(2), to.1.zero_pad(2))
  start = each("{from.0.zero_pad(2)}:{from.1.zero_pad(2)}", from.0.zero_pad(2))
  end = each("{hours}:{minutes}", "{hours}{minutes}", hours)
  expect when("2025-03-04 {start}{each("-", " -", "- ", " - ", "–", " to ")}{end}") == "unreadable"
}

type Behind = Int where 1 <= it <= 12

test "a time zone is read after a plus, after seconds, or in a time that follows a T" (
  hours: Behind,
) {
  (time_and_sign, sign) = each(
    ("T20:15-", -1),
    ("t20:15-", -1),
    ("T20:15 -", -1),
    ("T20:15:00-", -1),
    (" 20:15:00-", -1),
    (" 20:15:00 -", -1),
    (" 20:15+", 1),
    (" 20:15 +", 1),
  )
  text = "2025-03-04{time_and_sign}{hours.zero_pad(2)}{each(":00", "00", "")}"
  expect when(text) == "2025-03-04 20:15:00"
  expect read_when(text, :day_first)?.offset == sign * hours * 3600
}

test "hours and minutes have to be under 6:00" {
  expect likely_unit(["0:45", "5:59"]) == 1h and likely_unit(["0:45", "6:00"]) == 1m
}
