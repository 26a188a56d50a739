// What the page makes of titles with a "Part", or with a code in brackets.
import test_tabs { BrowserTab }
import ./old_saves { SavedEpisode, saved_earlier }
import ./visit { adds_nothing, answer_row, at_the_runs, runs, up_next }

with test_tabs

const books = """
  2025-03-01 20:00, Avatar: Book 1: Imprisoned (Episode 6), TV, 23
  2025-03-02 20:00, Avatar: Book 1: Winter Solstice: Part 1: The Spirit World (Episode 7), TV, 23
  2025-03-03 20:00, Avatar: Book 1: Winter Solstice: Part 2: Avatar Roku (Episode 8), TV, 23
  2025-03-04 20:00, Evil Genius: Limited Series: Part 1: The Heist (Episode 1), TV, 45
  2025-03-05 20:00, Evil Genius: Limited Series: Part 2: The Frozen Body (Episode 2), TV, 45
  """

const both_for_ana: List<Text> = [
  "Avatar | S1 E6 to S1 E8 | TV | Evening | 3 | Ana",
  "Evil Genius | S1 E1 to S1 E2 | TV | Evening | 2 | Ana",
]

const next_in_both: List<Text> = [
  "Evil Genius", "S1 E3", "Seen 2 of the family's 2 episodes",
  "Avatar", "S1 E9", "Seen 3 of the family's 3 episodes",
]

test "a part of a story stays in its book or its limited series" {
  tab = at_the_runs(books)
  for row in 1..=2 { answer_row(tab, row, "Ana") }
  expect runs(tab) == both_for_ana
  expect up_next(tab, "Ana") == next_in_both
}

// What the page saved for `books` when it took each part for a season, with Ana answered for all.
fn with_books_misread() -> BrowserTab {
  saved = [
    ("Avatar", 1, 6, "Imprisoned", 1380),
    ("Avatar: Book 1: Winter Solstice", 1, 7, "The Spirit World", 1380),
    ("Avatar: Book 1: Winter Solstice", 2, 8, "Avatar Roku", 1380),
    ("Evil Genius: Limited Series", 1, 1, "The Heist", 2700),
    ("Evil Genius: Limited Series", 2, 2, "The Frozen Body", 2700),
  ]
  episodes = saved.map(((show, season, number, name, seconds)) => SavedEpisode {
    show,
    season,
    number,
    name,
    seconds,
  })

  saved_earlier(:with_titles, 1_740_859_200, episodes)
}

const earlier_download = """
  Date,Time,Title,Season,Episode,Screen,Seconds,Watched by,Status
  2025-03-02,20:00:00,Avatar: Book 1: Winter Solstice,1,7,TV,1380,Ana,Answered
  2025-03-05,20:00:00,Evil Genius: Limited Series,2,2,TV,2700,Ana,Answered
  """

test "parts that were saved as seasons are put right, keep their answers and aren't added again" {
  tab = with_books_misread()
  expect runs(tab) == both_for_ana
  expect up_next(tab, "Ana") == next_in_both
  expect adds_nothing(tab, each(books, earlier_download))
}

test "a season in two parts is one, and a code counts in brackets or after a full stop" {
  history = """
    2025-03-01 20:00, Reef: Season 4 Part 2: Storm (Episode 3), TV, 45
    2025-03-02 20:00, Roses (S02E03), TV, 45
    2025-03-03 20:00, Tides.S02E03, TV, 45
    """
  expect runs(at_the_runs(history)) == ["Reef | S4 E3", "Roses | S2 E3", "Tides | S2 E3"].map(
    it => "{it} | TV | Evening | 1 | No answer yet"
  )
}
