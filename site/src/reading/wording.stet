// Whether two titles are the same, but for capitals and an episode's number that one lacks.
import unicode
import ../rules/viewing { Episode }
import ./titles { Title, without_number }

// Titles are compared as they're read, since most aren't saved as they were written.
pub type Wording { whole: Title, without_number: List<Title> }

pub fn Wording.new(title: Title) -> Wording {
  full = title.in_full()
  Wording { whole: in_lower_case(full), without_number: without_number(full).map(in_lower_case) }
}

pub fn Wording.agrees_with(self, other: Wording) -> Bool {
  @whole == other.whole or @without_number.has(other.whole) or other.without_number.has(@whole)
}

fn in_lower_case(title: Title) -> Title {
  Title {
    show: unicode.name_key(title.show),
    episode: title.episode.map(it => Episode { ..it, name: unicode.name_key(it.name) }),
  }
}
