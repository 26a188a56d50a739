import ../grouping/shows { find_shows }
import ../rules/fixtures { ana, ben, episode, film }

const hers = Verdict.answered(:people([ana]))
const his = Verdict.answered(:people([ben]))

fn code(season: Int, number: Int) -> Episode { Episode { season, number } }

// Each episode is played on a day of its own.
fn bookmark_after(plays: [(Episode, Verdict)]) -> Bookmark? {
  viewings = List.filled_by(plays.size, i => Viewing { ..episode(1, i), episode: plays[i].0 })
  bookmarks(ana, find_shows(viewings), viewings, plays.map(play => play.1)).first()
}

test "what's next follows the furthest episode, and not the latest or someone else's" {
  plays = [(code(1, 4), hers), (code(1, 2), hers), (code(1, 9), his)]
  expect bookmark_after(plays)?.next == Next.known(code(1, 5))
}

test "a season ends where the family's viewings of it do" {
  expect bookmark_after([(code(1, 8), hers), (code(2, 3), his)])?.next
    == Next.new_season(code(2, 1), code(1, 8))
}

test "past the end of the history, a season is taken to be as long as the one before" {
  expect bookmark_after([(code(1, 8), hers), (code(2, 7), hers)])?.next == Next.beyond(code(2, 8))
  expect bookmark_after([(code(1, 8), hers), (code(2, 8), hers)])?.next == Next.beyond(code(3, 1))
}

test "episodes without numbers follow the order in which they were first played" {
  (rain, fog) = (Episode { season: 1, name: "Rain" }, Episode { season: 1, name: "Fog" })
  expect bookmark_after([(rain, hers), (fog, his)])?.next == Next.known(fog)
  expect bookmark_after([(rain, hers), (fog, hers)])?.next == Next.after(fog)
}

test "an episode with no number, or numbered 0, isn't passed over" {
  (finale, pilot) = (Episode { season: 1, name: "Finale" }, Episode { season: 2, name: "Pilot" })
  expect bookmark_after([(code(1, 3), hers), (finale, his)])?.next == Next.known(finale)
  opening = each(pilot, code(2, 0))
  expect bookmark_after([(code(1, 3), hers), (opening, his), (code(2, 2), his)])?.next
    == Next.new_season(opening, code(1, 3))
}

test "a season's end is said to be assumed even if its episodes have no numbers" {
  (fog, rain) = (Episode { season: 1, name: "Fog" }, Episode { season: 2, name: "Rain" })
  expect bookmark_after([(fog, hers), (rain, his)])?.next == Next.new_season(rain, fog)
  expect bookmark_after([(fog, hers), (code(3, 5), his)])?.next == Next.new_season(code(2, 1), fog)
}

test "the highest number that can be read isn't followed by itself" {
  expect bookmark_after([(code(1, 9999), hers)])?.next == Next.after(code(1, 9999))
  expect bookmark_after([(code(9998, 1), hers), (code(9999, 1), hers)])?.next
    == Next.beyond(code(9999, 2))
}

test "a bookmark is a guess only if a guess moved it" {
  guess = Verdict.guessed([ana])
  expect bookmark_after([(code(1, 1), hers), (code(1, 2), guess), (code(1, 1), guess)])
      is some(moved)
    and moved.is_guess()
    and moved.by_answers == Next.known(code(1, 2))
    and (moved.answered, moved.guessed) == (1, 1)
  expect bookmark_after([(code(1, 1), guess), (code(1, 2), hers)])?.is_guess() == false
}

test "an episode that was broken off is next, until its sittings add up to half" {
  short = Viewing { ..episode(3, 3), seconds: 500 }
  viewings = [episode(1, 0), episode(1, 1), episode(2, 2), short, short]
  shows = find_shows(viewings)
  expect bookmarks(ana, shows, viewings, [hers, hers, hers, hers, his])[0].next
    == :finish(code(1, 3))
  expect bookmarks(ana, shows, viewings, List.filled(5, hers))[0].next == :beyond(code(1, 4))
}

test "there's a bookmark for each of their series, the latest first, and none for a film" {
  viewings = [
    film("TV", 0, 90),
    episode(1, 1),
    episode(1, 2, show: "Roses"),
    episode(1, 3, show: "His"),
  ]
  expect bookmarks(ana, find_shows(viewings), viewings, [hers, hers, hers, his]).map(it => it.show)
    == [2, 1]
}

type Small = Int where 1 <= it <= 4

test "nobody is told to watch an episode that they've seen" (picks: List<(Small, Small, Bool)>) {
  plays = picks.map(
    ((season, number, is_hers)) => (code(season, number), if is_hers { hers } else { his })
  )
  bookmark = bookmark_after(plays)
  expect (bookmark is none) == not picks.any(pick => pick.2)
  if bookmark?.next is some(:known(next) | :new_season(next, _) | :beyond(next)) {
    expect picks.all(
      ((season, number, is_hers)) => not is_hers
        or (season, number) < (Int(next.season), next.number else 0)
    )
  }
}
