test "spaces around a name are dropped, and a blank puts back the history's own" {
  var names = ScreenNames()
  expect names.give("Tizen", "\u{a0} Living  room\t") and names.name_of("Tizen") == "Living  room"
  expect names.name_of("tizen") == "tizen"
  expect names.give("Tizen", each("", " \u{a0}")) and names == ScreenNames()
}

test "a name is never itself renamed, so two screens can swap" {
  var names = ScreenNames()
  expect names.give("Tizen", "Roku") and names.give("Roku", "Tizen")
  expect (names.name_of("Tizen"), names.name_of("Roku")) == ("Roku", "Tizen")
}

test "no screen can be named Unknown screen, and that can't be given a name" {
  var names = ScreenNames()
  expect names.give("Roku", "Bedroom")
  before = copy names
  expect not names.give("Roku", each("Unknown screen", "unknown screen", " UNKNOWN SCREEN "))
  expect not names.give(unknown_screen, "Attic")
  expect names == before
  expect names.give("Roku", "Unknown screen 2")
}
