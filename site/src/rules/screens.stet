// The family's own names for its screens. A viewing keeps the history's name, which is what tells
// two screens apart when they're on at once, and a new line from a repeat.
import json { Json }
import unicode
import ./viewing { Viewing, unknown_screen }

// Each is kept under the history's name for its screen.
pub type ScreenNames { pub readonly given: Map<Text, Text> = Map() }
  // No screen goes without a name, or is mixed up with the viewings that have no screen.
  claim every screen, name in @given {
    screen != unknown_screen
      and not name.is_empty()
      and not unicode.equals_no_case(name, unknown_screen)
  }

pub ScreenNames is Json

pub fn ScreenNames.new() -> ScreenNames {
  claim result.given.is_empty()

  ScreenNames {}
}

// The name that a screen goes by. It's looked up once, so a name is never itself renamed.
pub fn ScreenNames.name_of(self, screen: Str) -> Text {
  claim if @given.get(screen) is some(name) { result == name } else { result == screen }
  claim (result == unknown_screen) == (screen == unknown_screen)

  @given.get(screen) else screen
}

// A blank puts back the history's name. Returns false, and changes nothing, if it's refused.
pub fn ScreenNames.give(edit self, screen: Str, typed: Str) -> Bool {
  spec trimmed = unicode.trim(typed)
  claim result
    == (screen != "Unknown screen" and not unicode.equals_no_case(trimmed, "Unknown screen"))
  claim if not result { identical(self, old self) }
  claim if result and trimmed.is_empty() { not @given.has(screen) }
  claim if result and not trimmed.is_empty() { @given.get(screen) == trimmed }
  claim every other: Text {
    other == screen or @given.get(other) == (old @given).get(other)
  }

  name = unicode.trim(typed)
  if screen == unknown_screen or unicode.equals_no_case(name, unknown_screen) { return false }
  if name.is_empty() { _ = @given.swap_remove(screen) } else { @given[screen] = name }
  true
}

// One of the history's screens, and a name that it goes by or went by.
pub data Alias { screen: Text, name: Text }

pub fn ScreenNames.aliases(self) -> List<Alias> {
  @given.map((screen, name) => Alias { screen, name })
}

// How many viewings each of the history's screens has.
pub fn count_by_screen(viewings: [Viewing]) -> Map<Text, Int> {
  claim not result.has(unknown_screen)
  claim every screen: Text {
    screen == unknown_screen
      or (result.get(screen) else 0) == viewings.count(it => it.screen == screen)
  }

  var counts = Map<Text, Int>()
  for viewing in viewings {
    if viewing.screen != unknown_screen { counts.get_or_insert(viewing.screen, 0) += 1 }
  }

  counts
}
