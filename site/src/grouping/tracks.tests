import ../rules/fixtures { episode }
import ./shows { find_shows }

fn tracks_of(viewings: [Viewing]) -> List<Track> { find_tracks(find_shows(viewings)[0], viewings) }

fn positions(viewings: [Viewing]) -> List<List<Size>> {
  tracks_of(viewings).map(track => track.plays.map(play => play.at))
}

fn on_following_days(numbers: [Int]) -> List<Viewing> {
  List.filled_by(numbers.size, at => episode(numbers[at], at))
}

test "two people at different points make two rival tracks, even on one screen at one hour" {
  viewings = on_following_days([1, 2, 3, 1, 4, 2, 5, 3])
  expect positions(viewings) == [[0, 1, 2, 4, 6], [3, 5, 7]]
  expect tracks_of(viewings) is [ahead, behind] and are_rivals(ahead, behind)
}

test "a second time through isn't a rival of the first" {
  expect tracks_of(on_following_days([1, 2, 3, 1, 2, 3])) is [first, second]
    and not are_rivals(first, second)
}

test "a track goes on from one screen to another" {
  expect positions([episode(1, 0), episode(2, 1, screen: "Phone"), episode(3, 2)]) == [[0, 1, 2]]
}

test "when two people reach the same episode, their habits tell them apart" {
  viewings = [
    episode(1, 0),
    episode(1, 1, screen: "Phone"),
    episode(2, 2),
    episode(2, 3, screen: "Phone"),
  ]
  expect positions(viewings) == [[0, 2], [1, 3]]
}

test "an episode that was broken off is finished on the same track" {
  broken_off = Viewing { ..episode(2, 1), seconds: 300 }
  expect positions([episode(1, 0), broken_off, episode(2, 9, screen: "Phone")]) == [[0, 1, 2]]
}

test "one track never has two screens on at once" {
  expect positions([episode(1, 0), episode(2, 0, screen: "Phone")]) == [[0], [1]]
}

test "episodes that are picked at random make no tracks" {
  expect positions(on_following_days([9, 8, 7, 6, 5, 4, 3])).is_empty()
}
