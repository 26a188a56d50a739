import ../rules/fixtures { episode }
import ../rules/viewing { minute }
import ./shows { find_shows }

fn tracks_of(viewings: [Viewing]) -> List<Track> { find_tracks(find_shows(viewings)[0], viewings) }

fn positions(viewings: [Viewing]) -> List<List<Size>> {
  tracks_of(viewings).map(track => track.plays.map(play => play.at))
}

fn on_following_days(numbers: [Int]) -> List<Viewing> {
  List.filled_by(numbers.size, at => episode(numbers[at], at))
}

test "two people at different points make two rival tracks, even on one screen at one hour" {
  viewings = on_following_days([1, 2, 3, 1, 4, 2, 5, 3])
  expect positions(viewings) == [[0, 1, 2, 4, 6], [3, 5, 7]]
  expect tracks_of(viewings) is [ahead, behind] and are_rivals(ahead, behind)
}

test "a second time through isn't a rival of the first" {
  expect tracks_of(on_following_days([1, 2, 3, 1, 2, 3])) is [first, second]
    and not are_rivals(first, second)
}

test "a track goes on from one screen to another" {
  expect positions([episode(1, 0), episode(2, 1, screen: "Phone"), episode(3, 2)]) == [[0, 1, 2]]
}

test "when two people reach the same episode, their habits tell them apart" {
  viewings = [
    episode(1, 0),
    episode(1, 1, screen: "Phone"),
    episode(2, 2),
    episode(2, 3, screen: "Phone"),
  ]
  expect positions(viewings) == [[0, 2], [1, 3]]
}

test "an episode that was broken off is finished on the same track" {
  broken_off = Viewing { ..episode(2, 1), seconds: 300 }
  expect positions([episode(1, 0), broken_off, episode(2, 9, screen: "Phone")]) == [[0, 1, 2]]
}

// Five whole episodes of 30 minutes, and then these plays of the sixth, each a week after the last.
fn count_viewers(plays: [(Str, Int?)]) -> Size {
  sixth = List.filled_by(plays.size, i => Viewing {
    ..episode(6, 7 * (i + 1), screen: plays[i].0),
    seconds: plays[i].1.map(it => it * minute),
  })

  tracks_of(on_following_days([1, 2, 3, 4, 5]) + sixth).size
}

test "all of a viewer's plays of an episode count toward one and a half" {
  expect count_viewers([("TV", 20), ("Phone", 15), ("TV", 9)]) == 1
  expect count_viewers([("TV", 20), ("Phone", 15), ("TV", 10)]) == 2
  expect count_viewers([("TV", 30), ("TV", 30)]) == 2
}

test "if any of the lengths is missing, the screen decides" {
  (first, second): (Int?, Int?) = each((none, none), (20, none), (none, 5))
  expect count_viewers([("TV", first), ("TV", second)]) == 1
  expect count_viewers([("TV", first), ("Phone", second)]) == 2
}

test "an episode that's played again soon in the same seat is one viewer's, however long" {
  expect positions(on_following_days([1, 1, 1, 2])) == [[0, 1, 2, 3]]
}

test "a short play that overlaps the same episode is someone else's" {
  glimpse = Viewing { ..episode(1, 0, screen: "Phone"), seconds: 60 }
  expect positions([episode(1, 0), glimpse]) == [[0], [1]]
}

test "habits decide between one viewer's resuming and another's next episode" {
  both = [episode(1, 0), episode(1, 1, screen: "Phone"), episode(2, 2)]
  glimpse = Viewing { ..episode(2, 9), seconds: 60 }
  expect positions(both + [glimpse]) == [[0, 2, 3], [1]]
  expect positions(both + [Viewing { ..glimpse, screen: "Phone" }]) == [[0, 2], [1, 3]]
}

test "one track never has two screens on at once" {
  expect positions([episode(1, 0), episode(2, 0, screen: "Phone")]) == [[0], [1]]
}

test "episodes that are picked at random make no tracks" {
  expect positions(on_following_days([9, 8, 7, 6, 5, 4, 3])).is_empty()
}
