import ../grouping/shows { find_shows }
import ../rules/fixtures { episode }

test "the calendar has days across and hours down, and a late night belongs to the day before" {
  chart =
    calendar([episode(1, 0, at_hour: 5), episode(2, 1, at_hour: 17), episode(3, 2, at_hour: 2)])
  expect chart.marks.map(it => (it.x, it.top, it.bottom))
    == [(500, 0, 41), (1500, 1000, 1041), (1500, 1750, 1791)]
  expect chart.across.map(it => (it.label, it.place)) == [("Jan 1", 500), ("Jan 2", 1500)]
  expect chart.down.map(it => it.place) == [83, 583, 1083, 1583]
}

test "three years are marked every six months" {
  expect calendar([episode(1, 0), episode(2, 1095)]).across.map(it => it.label)
    == ["Jan 2024", "Jul 2024", "Jan 2025", "Jul 2025", "Jan 2026", "Jul 2026"]
}

test "viewings with no time are piled up, and no hours are shown" {
  chart = calendar([1, 2].map(number => Viewing { ..episode(number, 0), has_time: false }))
  expect chart.marks.map(it => it.top) == [1833, 1666] and chart.down.is_empty()
}

test "the staircase has later episodes higher up" {
  viewings = [episode(1, 0), episode(3, 1), episode(2, 3)]
  chart = staircase(find_shows(viewings)[0], viewings)
  expect chart.marks.map(it => (it.x, (it.top + it.bottom) / 2))
    == [(250, 1800), (750, 200), (1750, 1000)]
  expect chart.down == [Tick { label: "S1", place: 1800 }]
}

test "a year that's mistyped doesn't flood the axis" {
  expect calendar([episode(1, 0), episode(2, 2_800_000)]).across.size == 7
}
