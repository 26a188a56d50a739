import ../rules/fixtures { episode }
import ../rules/viewing { Episode, Ordinal, minute }
import ./shows { find_shows }

fn chains_of(viewings: [Viewing]) -> List<Chain> { find_chains(find_shows(viewings)[0], viewings) }

fn positions(viewings: [Viewing]) -> List<List<Size>> {
  chains_of(viewings).map(chain => chain.plays.map(play => play.at))
}

fn on_following_days(numbers: [Int]) -> List<Viewing> {
  List.filled_by(numbers.size, at => episode(numbers[at], at))
}

test "two people at different points make two rival chains, even on one screen at one hour" {
  viewings = on_following_days([1, 2, 3, 1, 4, 2, 5, 3])
  expect positions(viewings) == [[0, 1, 2, 4, 6], [3, 5, 7]]
  expect chains_of(viewings) is [ahead, behind] and are_rivals(ahead, behind)
}

test "a second time through isn't a rival of the first" {
  expect chains_of(on_following_days([1, 2, 3, 1, 2, 3])) is [first, second]
    and not are_rivals(first, second)
}

test "a chain goes on from one screen to another" {
  expect positions([episode(1, 0), episode(2, 1, screen: "Phone"), episode(3, 2)]) == [[0, 1, 2]]
}

test "when two people reach the same episode, their habits tell them apart" {
  viewings = [
    episode(1, 0),
    episode(1, 1, screen: "Phone"),
    episode(2, 2),
    episode(2, 3, screen: "Phone"),
  ]
  expect positions(viewings) == [[0, 2], [1, 3]]
}

test "an episode that was broken off is finished on the same chain" {
  broken_off = Viewing { ..episode(2, 1), seconds: 300 }
  expect positions([episode(1, 0), broken_off, episode(2, 9, screen: "Phone")]) == [[0, 1, 2]]
}

// Five whole episodes of 30 minutes, and then these plays of the sixth, each a week after the last.
fn count_viewers(plays: [(Str, Int?)]) -> Size {
  sixth = List.filled_by(plays.size, i => Viewing {
    ..episode(6, 7 * (i + 1), screen: plays[i].0),
    seconds: plays[i].1.map(it => it * minute),
  })

  chains_of(on_following_days([1, 2, 3, 4, 5]) + sixth).size
}

test "all of a viewer's plays of an episode count toward one and a half" {
  expect count_viewers([("TV", 20), ("Phone", 15), ("TV", 9)]) == 1
  expect count_viewers([("TV", 20), ("Phone", 15), ("TV", 10)]) == 2
  expect count_viewers([("TV", 30), ("TV", 30)]) == 2
}

test "if any of the lengths is missing, the screen decides" {
  (first, second): (Int?, Int?) = each((none, none), (20, none), (none, 5))
  expect count_viewers([("TV", first), ("TV", second)]) == 1
  expect count_viewers([("TV", first), ("Phone", second)]) == 2
}

test "an episode that's played again soon in the same seat is one viewer's, however long" {
  expect positions(on_following_days([1, 1, 1, 2])) == [[0, 1, 2, 3]]
}

test "a short play that overlaps the same episode is someone else's" {
  glimpse = Viewing { ..episode(1, 0, screen: "Phone"), seconds: 60 }
  expect positions([episode(1, 0), glimpse]) == [[0], [1]]
}

test "habits decide between one viewer's resuming and another's next episode" {
  both = [episode(1, 0), episode(1, 1, screen: "Phone"), episode(2, 2)]
  glimpse = Viewing { ..episode(2, 9), seconds: 60 }
  expect positions(both + [glimpse]) == [[0, 2, 3], [1]]
  expect positions(both + [Viewing { ..glimpse, screen: "Phone" }]) == [[0, 2], [1, 3]]
}

test "one chain never has two screens on at once" {
  expect positions([episode(1, 0), episode(2, 0, screen: "Phone")]) == [[0], [1]]
}

test "episodes that are picked at random make no chains" {
  expect positions(on_following_days([9, 8, 7, 6, 5, 4, 3])).is_empty()
}

type Season = Int where 1 <= it <= 4
type Number = Int where 1 <= it <= 7
type Codes = List<(Season, Number)> where 1 <= it.size <= 12

fn in_turn(episodes: [Episode]) -> List<Viewing> {
  List.filled_by(episodes.size, at => Viewing { ..episode(1, at), episode: episodes[at] })
}

fn numbered(codes: [(Season, Number)]) -> List<Viewing> {
  in_turn(codes.map(((season, number)) => Episode { season, number }))
}

// README.md's rule. An episode is known to exist if it or a later one of its season was played.
fn may_follow(from: (Int, Int), to: (Int, Int), played: [(Season, Number)]) -> Bool {
  var skipped = 0
  for season in 1..=4 {
    for number in 1..=7 {
      exists = played.any(it => it.0 == season and it.1 >= number)
      if exists and from < (season, number) and (season, number) < to { skipped += 1 }
    }
  }

  from <= to and skipped <= 2 and to.0 <= from.0 + 1
}

test "no chain skips more than two episodes, whoever played what" (codes: Codes) {
  for chain in positions(numbered(codes)) {
    for i in 1..chain.size {
      expect may_follow(codes[chain[i - 1]], codes[chain[i]], codes)
    }
  }
}

test "one viewer's chain is broken just where they skip more than two" (drawn: Codes) {
  codes = Set.of(drawn).keys().sorted()
  var expected = List<List<Size>>()
  for at, code in codes {
    if at == 0 or not may_follow(codes[at - 1], code, codes) { expected.push([]) }
    expected[expected.size - 1].push(at)
  }

  expect positions(numbered(codes)) == expected
}

// As in "1.2" for S1 E2, or "1.Rain" for an episode with no number.
fn count_chains(codes: Str) -> Size {
  episodes = codes.words().list().map(code => {
    (season, rest) = code.cut('.')
    name = rest else ""
    Episode { season: season.to_int() else 0, number: Ordinal.of(name.to_int() else -1), name }
  })

  chains_of(in_turn(episodes)).size
}

test count_chains {
  "1.1 1.Rain 1.Fog 1.Hail 1.5" => 1
  "1.1 1.Rain 1.5"              => 1
  "1.1 1.Rain 1.6"              => 2
  "1.Rain 1.9"                  => 1
  "1.9 2.Rain 2.4"              => 1
  "1.9 2.Rain 2.9"              => 2
  "1.Rain 2.Fog"                => 1
  "1.Rain 3.Fog"                => 2
  "1.Rain 2.4"                  => 2
  "1.9 2.0 2.3"                 => 1
}

test are_random {
  [9, 8, 7, 6, 5, 4], 4                => false
  [9, 8, 7, 6, 5, 4], 5                => true
  [1, 2, 3, 4, 5], 5                   => false
  [1, 2, 3, 4, 5], 6                   => true
  [7, 8, 9, 5, 6, 3, 4, 2], 5          => false
  [7, 8, 9, 5, 6, 3, 4, 2, 1], 5       => true
  [7, 7, 7, 8, 9, 5, 6, 3, 4, 2, 2], 5 => false
  [7, 5, 3, 1, 8, 6, 4, 2], 5          => false
  [9, 7, 5, 3, 1, 10, 8, 6, 4, 2], 5   => true
}
