// Short ways to write down viewings in a test.
import ./viewing { Episode, Viewing, day, hour, minute }

// Monday, 1 January 2024.
const first_day = 19_723

// A film that starts this many minutes after the first midnight.
pub fn film(screen: Str, from: Int, minutes: Int) -> Viewing {
  Viewing {
    show: "Film",
    screen,
    start: first_day * day + from * minute,
    seconds: minutes * minute,
  }
}
