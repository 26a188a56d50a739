// One line of a viewing history, and what it means for two of them to be on at once.
import time

pub const minute = 60
pub const hour = 60 * minute
pub const day = 24 * hour

// A day of television starts at five in the morning, so that a late night stays in one piece.
pub const dawn = 5 * hour

// Seconds since 1970, in UTC. The range is what a calendar date can show in any time zone.
pub type Instant = Int where 0 <= it <= 250_000_000_000
pub type UtcOffset = Int where -day <= it <= day
pub type Length = Int where 1 <= it <= day
pub type Ordinal = Int where 0 <= it <= 9999

pub const unknown_screen = "Unknown screen"

// Some histories name an episode without giving its number.
pub data Episode { season: Ordinal, number: Ordinal? = none, name: Text = "" }

pub data Viewing {
  id: Int = 0,
  // The name of a series, or of a film if there's no episode. As they're saved, this and `episode`
  // are the first reading, by which a repeat is known (titles/stages.stet).
  show: Text,
  episode: Episode? = none,
  // An episode's whole title, if it may say more than the two above. The later stages of reading go
  // by it, and so does matching a viewing that has only a day with a timed one. It also keeps a
  // number that the timed one lacks, and shows that the title needn't be worked out as an old
  // save's is.
  title: Text? = none,
  screen: Text,
  start: Instant,
  // How far the family's clocks were ahead of UTC.
  offset: UtcOffset = 0,
  seconds: Length? = none,
  // This is false if the history gives only the day.
  has_time: Bool = true,
}

// Without a length we assume a long one, since that errs on the side of guessing less.
pub fn Viewing.end(self) -> Int {
  // The claims in this file spell out their seconds, so that a changed constant can't agree with
  // them.
  claim if @seconds is some(seconds) { result == @start + seconds }
  claim if @seconds is none and @episode is not none { result == @start + 3600 }
  claim if @seconds is none and @episode is none { result == @start + 7200 }
  claim result > @start

  usual = if @episode is none { 2 * hour } else { hour }
  @start + (@seconds else usual)
}

// Histories round their times, so one screen's viewings can seem to overlap by this much.
const rounding = 5 * minute

// Whether these played on two screens at once. A long overlap under one screen's name counts too,
// because a history calls two phones of the same model by the same name.
pub fn clash(a: Viewing, b: Viewing) -> Bool {
  // Sharing even one second on two different screens is a clash.
  claim if a.has_time and b.has_time and a.screen != b.screen {
    result == (a.start < b.end() and b.start < a.end())
  }

  // Under one name they must share more than five minutes. One with no length has to start during
  // the other, since it may have ended at any time.
  claim if a.has_time and b.has_time and a.screen == b.screen {
    result == match (a.seconds, b.seconds) {
      (some(first), some(second)) =>
        [a.start + first, b.start + second].all(end => end > a.start + 300 and end > b.start + 300)
      (some(first), none) => a.start <= b.start < a.start + first - 300
      (none, some(second)) => b.start <= a.start < b.start + second - 300
      (none, none) => false
    }
  }

  claim if not a.has_time or not b.has_time { not result }

  if not a.has_time or not b.has_time { return false }
  overlap = min(a.end(), b.end()) - max(a.start, b.start)
  if a.screen != b.screen { return overlap > 0 }
  overlap > rounding and match (a.seconds, b.seconds) {
    (some(_), some(_)) => true
    (some(_), none) => a.start <= b.start
    (none, some(_)) => b.start <= a.start
    (none, none) => false
  }
}

// Whether it was playing, or is taken to have been, during the second that begins at `instant`.
pub spec fn Viewing.is_on_at(self, instant: Int) -> Bool {
  assumed = if @episode is none { 7200 } else { 3600 }
  @has_time and @start <= instant < @start + (@seconds else assumed)
}

// Seconds since 1970 by the family's clocks.
pub fn Viewing.local_start(self) -> Int { @start + @offset }

pub fn Viewing.second_of_day(self) -> Int { @local_start().floor_mod(day) }

pub fn Viewing.time_of_day(self) -> time.TimeOfDay {
  time.TimeOfDay.from_ms_since_midnight(@second_of_day() * 1000)
}

pub fn Viewing.date(self) -> time.Date { time.Date.from_day_number(@local_start().floor_div(day)) }

// The middle one of their starting times.
pub fn usual_start(viewings: [Viewing]) -> time.TimeOfDay? {
  timed =
    viewings.filter(it => it.has_time).sorted_by(it => (it.local_start() - dawn).floor_mod(day))
  timed.get(timed.size / 2)?.time_of_day()
}

pub fn Episode.label(self) -> Text {
  if @number is some(number) { "S{@season} E{number}" } else { "S{@season} “{@name}”" }
}
