// What the page makes of a table that has both a Title and a Series column.
import test_tabs { css }
import ./visit { add_history, at_the_runs, open_profile, runs }

with test_tabs

const title_first = """
  Date,Title,Series,Season,Episode
  2025-03-01,Fog,Docks,1,1
  2025-03-02,Rain,Docks,1,2
  2025-03-04,Dune,,,
  """

const series_first = """
  Date,Series,Title,Season,Episode
  2025-03-01,Docks,Fog,1,1
  2025-03-02,Docks,Rain,1,2
  2025-03-04,,Dune,,
  """

const docks_and_dune: List<Text> = [
  "Docks | S1 E1 to S1 E2 | Unknown screen | Unknown | 2 | No answer yet",
  "Dune | Film | Unknown screen | Unknown | 1 | No answer yet",
]

test "Series names the series and Title the episode or the film, in either order" {
  tab = at_the_runs(each(title_first, series_first))
  expect runs(tab) == docks_and_dune
  tab.click("Profiles")
  open_profile(tab, "Unassigned")
  expect tab.texts(css("tbody td")).chunks(7).map(cells => cells[2])
    == ["Film", "S1 E2 Rain", "S1 E1 Fog"]
}

test "a table that was saved without its Title column adds only the film when it's pasted again" {
  tab = at_the_runs("Date,Series,Season,Episode\n2025-03-01,Docks,1,1\n2025-03-02,Docks,1,2")
  add_history(tab, series_first)
  expect tab.is_visible("Added 1 viewing.") and runs(tab) == docks_and_dune
}

test "so does one whose Title says it all, whichever of the two columns was read" {
  rows = "2025-03-01,Docks,Docks S1E1,1,1\n2025-03-02,Docks,Docks: Season 1: Rain,1,2"
  read = each("Series,Notes", "Notes,Title")
  tab = at_the_runs("Date,{read},Season,Episode\n{rows}")
  add_history(tab, "Date,Series,Title,Season,Episode\n{rows}\n2025-03-04,,Dune,,")
  expect tab.is_visible("Added 1 viewing.") and runs(tab) == docks_and_dune
}

test "Series may be a season's number, and Title may say it all" {
  (table, run) = each(
    ("Date,Title,Series,Episode\n2025-03-01,Docks,2,1", "Docks | S2 E1 |"),
    ("Date,Series,Title\n2025-03-01,Docks,Docks S1E1", "Docks | S1 E1 |"),
    ("Date,Series,Title\n2025-03-02,Reef,Fog", "Reef | S1 “Fog” |"),
  )
  expect runs(at_the_runs(table)) is [only] and only.starts_with(run)
}

test "under Show, a number is the series' name" {
  tab = at_the_runs("Date,Show,Title,Episode\n2025-03-01,1899,The Ship,1")
  expect runs(tab) == ["1899 | S1 E1 | Unknown screen | Unknown | 1 | No answer yet"]
  tab.click("Profiles")
  open_profile(tab, "Unassigned")
  expect tab.texts(css("tbody td"))[2] == "S1 E1 The Ship"
}

test "a Season of “Season 4 Part 2” is season 4" {
  expect runs(at_the_runs("Date,Title,Season,Episode\n2025-03-01,Reef,Season 4 Part 2,3"))
    == ["Reef | S4 E3 | Unknown screen | Unknown | 1 | No answer yet"]
}
