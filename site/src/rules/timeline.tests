import ./fixtures { episode, film }

test "viewings on two screens clash if they share a moment, but not if they only touch" {
  timeline = Timeline([film("Phone", 60, 30), film("TV", 0, 60), film("Tablet", 59, 2)])
  expect timeline.viewings.map(viewing => viewing.screen) == ["TV", "Tablet", "Phone"]
  expect timeline.clashes == [[1], [0, 2], [1]]
}

test "a long film clashes with a viewing that starts after shorter ones have ended" {
  timeline = Timeline([film("TV", 0, 180), film("Phone", 10, 5), film("Phone", 170, 5)])
  expect timeline.clashes == [[1, 2], [0], [0]]
}

test "one screen's name hides two screens only if the overlap is more than rounding" {
  expect not clash(film("Phone", 0, 30), film("Phone", 25, 30))
  expect clash(film("Phone", 0, 30), film("Phone", 24, 30))
}

test "under one name, a viewing with no length clashes if it starts with over five minutes left" {
  (from, is_at_once) = each((9, false), (10, true), (49, true), (50, false))
  (known, unknown) = (film("TV", 10, 45), Viewing { ..film("TV", from, 1), seconds: none })
  expect clash(known, unknown) == is_at_once and clash(unknown, known) == is_at_once
  expect not clash(Viewing { ..known, seconds: none }, unknown)
}

test "a film with no length is taken to last two hours, for other screens only" {
  untimed = Viewing { ..film("TV", 0, 1), seconds: none }
  expect clash(untimed, film("Phone", 119, 5))
  expect not clash(untimed, film("Phone", 120, 5))
  expect not clash(untimed, film("TV", 30, 60))
}

test "an episode with no length is taken to last an hour" {
  untimed = Viewing { ..episode(1, 0, at_hour: 0), seconds: none }
  expect clash(untimed, film("Phone", 59, 5))
  expect not clash(untimed, film("Phone", 60, 5))
}

test "a viewing with only a date clashes with nothing" {
  expect not clash(Viewing { ..film("TV", 0, 60), has_time: false }, film("Phone", 0, 60))
}
