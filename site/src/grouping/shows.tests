import ../rules/fixtures { episode, film }

test "episodes are put in order, however they were played and spelled" {
  later_season = Viewing { ..episode(1, 0), episode: Episode { season: 2, number: 1 } }
  shows = find_shows([later_season, episode(10, 1), episode(2, 2, show: "DOCKS"), episode(10, 3)])
  expect shows.size == 1
  expect shows[0].episodes.map(it => it.label()) == ["S1 E2", "S1 E10", "S2 E1"]
  expect shows[0].plays.map(play => play.step) == [2, 1, 0, 1]
}

test "episodes without numbers are in the order of their first plays" {
  viewings = ["Rain", "Fog", "Rain"].map(name => Viewing {
    ..episode(1, 0),
    episode: Episode { season: 1, name },
  })

  expect find_shows(viewings)[0].plays.map(play => play.step) == [0, 1, 0]
}

test "an episode without a number follows the furthest that had been played" {
  named = ["Pilot", "Special"].map(name => Viewing {
    ..episode(1, 0),
    episode: Episode { season: 1, name },
  })

  viewings = [named[0], episode(3, 1), episode(2, 2), named[1], episode(4, 3)]
  expect find_shows(viewings)[0].episodes.map(it => it.label())
    == ["S1 “Pilot”", "S1 E2", "S1 E3", "S1 “Special”", "S1 E4"]
}

test "a film is kept apart from a series of the same name" {
  shows = find_shows([film("TV", 0, 90), episode(1, 1, show: "Film")])
  expect shows.map(show => show.is_film()) == [true, false]
}

test "a sitting keeps the time of day that it began in" {
  first = episode(1, 0, at_hour: 21)
  viewings = [
    Viewing { ..first, start: first.start + 30 * minute },
    episode(2, 0, at_hour: 22),
    episode(3, 1, at_hour: 22),
  ]
  expect find_shows(viewings)[0].plays.map(play => play.habit.part) == [:evening, :evening, :night]
}
