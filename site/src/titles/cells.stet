// Makes a title of a table's row, which may give the series, the season and the episode in columns
// of their own. The series and the episode that a row gets here are its first reading, so they're
// frozen too. Only the whole title that goes with them may be improved.
import ../reading/pattern { find_after_space, first_number, match_whole }
import ../rules/viewing { Episode, Ordinal }
import ./corrections { read_pasted }
import ./frozen { episode_of, gives_season, tidy }
import ./title { Title }

// `season` is none if there's no such column. The others are then empty.
pub data Cells { series: Text, title: Text, season: Text?, episode: Text }

// `is_series_a_show` means that the series' column is headed "Show", where a number is a name.
pub fn read_row(cells: Cells, is_series_a_show: Bool) -> Title? {
  first = cells.first_reading()

  // That misreads a part in a Season cell, and a number under Show. The row is still known by it,
  // and what was meant goes in the whole title.
  season = cells.season.map(it => without_part(it))
  is_named_by_number = is_series_a_show and is_season_number(cells.series)
  if season == cells.season and not is_named_by_number { return first }
  mended = Cells { ..cells, season }
  meant = mended.known_by_numbers(try mended.read_together())
  if meant == first { meant } else { Title { ..(first else meant), whole: meant.written() } }
}

// "Season 4 Part 2" is season 4.
fn without_part(season: Str) -> Text {
  part = find_after_space(season.lower_ascii(), "part #") else return season
  before = tidy(season[..part.start])
  if first_number(before) is none { season } else { before }
}

fn Cells.first_reading(self) -> Title? {
  // With no Season column, a number under Series is the season of the series that Title names.
  is_series_a_season = @season is none and is_season_number(@series) and not gives_season(@title)
  meant = if is_series_a_season {
    Cells { ..self, series: "", season: @series }.read_together()
  } else {
    @read_together()
  }

  @known_by_numbers(try meant)
}

// Series names the series and Title the episode, unless Title says it all.
fn Cells.read_together(self) -> Title? {
  if @series.is_empty() or gives_season(@title) { return @read_with_numbers(@title) }
  untitled = try @read_with_numbers(@series)
  if @title.is_empty() { return untitled }
  named = episode_of(@series, season_number(@season else ""), @title) else return untitled
  if not @episode.is_empty()
      and untitled.episode is some(numbered)
      and numbered.number is not none {
    return Title {
      show: untitled.show,
      episode: Episode { ..numbered, name: named.episode?.name else "" },
    }
  }

  named
}

// Reads just one of Series and Title, along with the Season and Episode cells.
fn Cells.read_with_numbers(self, name: Str) -> Title? {
  if name.is_empty() { return none }
  if @episode.is_empty() { return read_pasted(name) }
  coded = read_pasted("{name} {@episode}")
  if coded.episode is not none and @season is none { return coded }
  ending = episode_number(@episode).map(number => "Episode {number}") else @episode
  read_pasted("{name}: Season {season_number(@season else "")}: {ending}")
}

// Where Series and the numbers say which episode is meant, they're all of the first reading, so
// that a row is known whether or not its Title was read when it was saved.
fn Cells.known_by_numbers(self, meant: Title) -> Title {
  untitled = @read_with_numbers(@series) else return meant
  (some(brief), some(full)) = (untitled.episode, meant.episode) else return meant
  is_same = meant.show.starts_with(untitled.show) and full == Episode { ..brief, name: full.name }
  if untitled == meant or not is_same or full.number is none { return meant }
  Title { ..untitled, whole: meant.written() }
}

fn is_season_number(cell: Str) -> Bool {
  numbers = match_whole(cell, "#") else match_whole(cell, "#.0") else return false
  Ordinal.of(numbers[0]) is not none
}

// With no number, as in "Limited Series", there's only one season.
fn season_number(cell: Str) -> Int {
  if cell.lower_ascii() is "special" | "specials" { return 0 }
  cell.words().list().last()?.to_int() else first_number(cell) else 1
}

// It's none if the cell has the episode's name.
fn episode_number(cell: Str) -> Int? {
  forms: [Str] = ["#", "#.0", "e #", "ep #", "s# e#", "#x#"]
  forms.filter_map(form => match_whole(cell.lower_ascii(), form)?.last()).first()
}
