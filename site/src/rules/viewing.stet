// One line of a viewing history, and what it means for two of them to be on at once.
import time

pub const minute = 60
pub const hour = 60 * minute
pub const day = 24 * hour

// A day of television starts at five in the morning, so that a late night stays in one piece.
pub const dawn = 5 * hour

// Seconds since 1970, in UTC. The range is what a calendar date can show in any time zone.
pub type Instant = Int where 0 <= it <= 250_000_000_000
pub type UtcOffset = Int where -day <= it <= day
pub type Length = Int where 1 <= it <= day
pub type Ordinal = Int where 0 <= it <= 9999

pub const unknown_screen = "Unknown screen"

// Some histories name an episode without giving its number.
pub data Episode { season: Ordinal, number: Ordinal? = none, name: Text = "" }

pub data Viewing {
  id: Int = 0,
  // The name of a series, or of a film if there's no episode.
  show: Text,
  episode: Episode? = none,
  // An episode's title as it was pasted, if reading/series.stet may make more of it.
  title: Text? = none,
  screen: Text,
  start: Instant,
  // How far the family's clocks were ahead of UTC.
  offset: UtcOffset = 0,
  seconds: Length? = none,
  // This is false if the history gives only the day.
  has_time: Bool = true,
}

// Without a length we assume a long one, since that errs on the side of guessing less.
pub fn Viewing.end(self) -> Int {
  claim if @seconds is some(seconds) { result == @start + seconds }
  claim result > @start

  usual = if @episode is none { 2 * hour } else { hour }
  @start + (@seconds else usual)
}

// Histories round their times, so one screen's viewings can seem to overlap by this much.
const rounding = 5 * minute

// Whether these played on two screens at once. A long overlap under one screen's name counts too,
// because a history calls two phones of the same model by the same name.
pub fn clash(a: Viewing, b: Viewing) -> Bool {
  // Sharing even one second on two different screens is a clash.
  claim if a.has_time and b.has_time and a.screen != b.screen {
    result == (a.start < b.end() and b.start < a.end())
  }

  if not a.has_time or not b.has_time { return false }
  overlap = min(a.end(), b.end()) - max(a.start, b.start)
  if a.screen != b.screen { return overlap > 0 }
  a.seconds is not none and b.seconds is not none and overlap > rounding
}

// Seconds since 1970 by the family's clocks.
pub fn Viewing.local_start(self) -> Int { @start + @offset }

pub fn Viewing.second_of_day(self) -> Int { @local_start().floor_mod(day) }

pub fn Viewing.time_of_day(self) -> time.TimeOfDay {
  time.TimeOfDay.from_ms_since_midnight(@second_of_day() * 1000)
}

pub fn Viewing.date(self) -> time.Date { time.Date.from_day_number(@local_start().floor_div(day)) }

// The middle one of their starting times.
pub fn usual_start(viewings: [Viewing]) -> time.TimeOfDay? {
  timed =
    viewings.filter(it => it.has_time).sorted_by(it => (it.local_start() - dawn).floor_mod(day))
  timed.get(timed.size / 2)?.time_of_day()
}

pub fn Episode.label(self) -> Text {
  if @number is some(number) { "S{@season} E{number}" } else { "S{@season} “{@name}”" }
}
