// Short ways to write down viewings in a test.
import ./family { Family, PersonId }
import ./timeline { Timeline }
import ./viewing { Episode, Viewing, day, hour, minute }

// Monday, 1 January 2024.
const first_day = 19_723

// A film that starts this many minutes after the first midnight.
pub fn film(screen: Str, from: Int, minutes: Int) -> Viewing {
  Viewing {
    show: "Film",
    screen,
    start: first_day * day + from * minute,
    seconds: minutes * minute,
  }
}

pub const ana = PersonId(0)
pub const ben = PersonId(1)
pub const cy = PersonId(2)

pub fn family_of_three() -> Family {
  var family = Family()
  for name in ["Ana", "Ben", "Cy"] { family.add_person(name) }
  family
}

// Numbers the viewings from 0, in the order given.
pub fn timeline_of(viewings: [Viewing]) -> Timeline {
  Timeline(List.filled_by(viewings.size, id => Viewing { ..viewings[id], id }))
}

// Half an hour of the first season of a series.
pub fn episode(
  number: Int,
  on_day: Int,
  screen: Str = "TV",
  at_hour: Int = 20,
  show: Str = "Docks",
) -> Viewing {
  Viewing {
    show,
    episode: Episode { season: 1, number },
    screen,
    start: (first_day + on_day) * day + at_hour * hour,
    seconds: 30 * minute,
  }
}
