// Reads the dates, times of day and lengths that histories are written with.
import time { Date }
import unicode
import zone
import ../rules/viewing { Instant, Length, UtcOffset, day, hour, minute }
import ./pattern { match_at, match_whole }

// What 3/4/2025 means.
pub type DateOrder = month_first | day_first

// A time as it was written. `offset` is none unless the text gave its distance from UTC.
pub data Written { date: Date, second_of_day: Int? = none, offset: Int? = none }

const named_months: [Str] = [
  "%d %b %Y", "%b %d, %Y", "%b %d %Y", "%d %B %Y", "%B %d, %Y", "%B %d %Y",
]

pub fn read_when(text: Str, order: DateOrder) -> Written? {
  colon = text.find(':') else return Written { date: try read_date(text, order) }
  if is_range(text) { return none }
  if zone.parse_iso8601(text) is some(parsed) {
    local = parsed.local_time()
    seconds = local.time.ms_since_midnight() / 1000
    return Written { date: local.date, second_of_day: seconds, offset: parsed.offset }
  }

  space = try text[..colon].find_last(' ')
  date = text[..space].trim()
  Written {
    date: try read_date(date.strip_suffix(",") else date, order),
    second_of_day: try read_clock(text[space + 1..]),
  }
}

// ISO 8601 would take the end of "20:00-23:00" for a time zone. Programs that give a zone also give
// the seconds or put a T before the time, and people who write a range don't.
fn is_range(text: Str) -> Bool {
  (date, some(clock)) = text.cut(' ') else return false
  start = match_at(clock, 0, "#:#") else match_at(clock, 0, "#") else return false
  not date.lower_ascii().has('t') and clock[start.end..].trim().starts_with("-")
}

fn read_date(text: Str, order: DateOrder) -> Date? {
  if match_whole(text.replace("/", "-"), "# # #") is some([a, b, c]) {
    if a > 31 { return Date.of(a, b, c) }
    year = if c < 100 { 2000 + c } else { c }
    return if order == :day_first { Date.of(year, b, a) } else { Date.of(year, a, b) }
  }

  for form in named_months {
    if zone.parse(form, text) is some(parsed) { return parsed.local_time().date }
  }

  none
}

// Seconds since midnight, from "20:15", "20:15:30" or "8:15 PM".
fn read_clock(text: Str) -> Int? {
  clock = try (match_at(text, 0, "#:#:#") else match_at(text, 0, "#:#"))
  written_hour = clock.numbers[0]
  hours = match unicode.trim(text[clock.end..]).lower_ascii() {
    "" => written_hour
    "am" if 1 <= written_hour <= 12 => written_hour % 12
    "pm" if 1 <= written_hour <= 12 => written_hour % 12 + 12
    else => return none
  }

  of_day = try time.TimeOfDay.of(hours, clock.numbers[1], clock.numbers.get(2) else 0)
  of_day.ms_since_midnight() / 1000
}

// Returns the order that reads more of the dates, and whether that was a toss-up that matters.
pub fn choose_order(dates: [Text], preferred: DateOrder) -> (DateOrder, Bool) {
  month_first = dates.filter_map(text => read_when(text, :month_first))
  day_first = dates.filter_map(text => read_when(text, :day_first))
  if month_first.size == day_first.size { return (preferred, month_first != day_first) }
  (if month_first.size > day_first.size { :month_first } else { :day_first }, false)
}

// Overlaps need true instants, and habits need the family's clocks, so a viewing keeps both.
pub fn place_in_time(
  written: Written,
  is_utc: Bool,
  offset_at: fn(Int) -> Int,
) -> (Instant, UtcOffset)? {
  midnight = written.date.day_number() * day
  seconds = written.second_of_day else return (try Instant.of(midnight + 12 * hour), 0)
  as_written = try Instant.of(midnight + seconds)
  (start, offset) = match written.offset {
    some(ahead) if ahead != 0 => (as_written - ahead, ahead)
    none if not is_utc => {
      // The first offset may be from the wrong side of a change of the clocks.
      ahead = offset_at(as_written - offset_at(as_written))
      (as_written - ahead, ahead)
    }
    else => (as_written, offset_at(as_written))
  }

  (try Instant.of(start), try UtcOffset.of(offset))
}

// Each way to write a length, with the seconds that each of its numbers stands for.
const length_forms: List<(Text, List<Int>)> = [
  ("#:#:#", [hour, minute, 1]),
  ("#:#", [minute, 1]),
  ("# h # m", [hour, minute]),
  ("# h # min", [hour, minute]),
  ("# h", [hour]),
  ("# m", [minute]),
  ("# min", [minute]),
  ("# mins", [minute]),
  ("# minutes", [minute]),
]

// A bare number counts in `unit`s, and if those are hours, 1:30 is one and a half. Something that
// was stopped at once counts as one second.
pub fn read_length(text: Str, unit: Duration) -> Length? {
  if text.to_float() is some(amount) {
    if amount < 0.0 { return none }
    return Length.of(max(1, try (amount * F64(unit.ms()) / 1000.0).round().to_int()))
  }

  lacks_seconds = unit == 1h and has_one_colon(text)
  lower = if lacks_seconds { "{text}:00" } else { text.lower_ascii() }
  for (form, units) in length_forms {
    numbers = match_whole(lower, form) else continue
    if numbers.any(number => number > 24 * hour) { return none }
    return Length.of(max(1, List.filled_by(units.size, i => numbers[i] * units[i]).sum()))
  }

  none
}

pub fn has_one_colon(length: Str) -> Bool { match_whole(length, "#:#") is not none }

// The unit of a column whose heading gives none. A whole history is more likely to have nothing of
// six hours than nothing of six minutes.
pub fn likely_unit(cells: [Text]) -> Duration {
  are_all_short = cells.all(cell => {
    seconds = read_length(cell, 1m) else return true
    has_one_colon(cell) and seconds < 6 * minute
  })

  if are_all_short { 1h } else { 1m }
}
