// What the page makes of times and lengths that could be read in two ways.
import test_tabs { BrowserTab, css, open_tab }
import ./visit { open_profile, runs, watchers, with_family }

with test_tabs

fn about_to_add(history: Str) -> BrowserTab {
  tab = open_tab("/")
  tab.type("Paste your viewing history", history)
  tab
}

test "a line whose time is a range is left out and reported" {
  (film, episode) = each(("20:00-23:00", "20:15-21:00"), ("08:00-11:00", "08:15-09:00"))
  history = """
    Date,Time,Title,Screen,Minutes
    2025-03-01,{film},Titanic,TV,180
    2025-03-01,{episode},Docks S1E1,Phone,45
    2025-03-02,20:00,Heat,TV,170
    """
  expect about_to_add(history).texts(css(".bad-lines p")) == [
    "Line 2 has no date that can be read: 2025-03-01,{film},Titanic,TV,180",
    "Line 3 has no date that can be read: 2025-03-01,{episode},Docks S1E1,Phone,45",
  ]
  expect runs(with_family(names: ["Ana"], history: history))
    == ["Heat | Film | TV | Evening | 1 | Ana (guess)"]
}

const both_at_once = """
  Date,Title,Screen,Duration
  2025-03-01 20:00,Reef S1E1,TV,0:45
  2025-03-01 20:15,Docks S1E1,Phone,0:45
  """

// How many of the runs are guessed for Ana, who lives alone.
fn guessed_for_ana(history: Str) -> Size {
  watchers(with_family(names: ["Ana"], history: history)).count(who => who == "Ana (guess)")
}

test "lengths that are all like 0:45 are hours and minutes, and the page says so" {
  expect about_to_add(both_at_once).texts(css(".account li"))[1..]
    == ["Lengths with one colon are read as hours and minutes."]
  expect guessed_for_ana(both_at_once) == 1
}

test "beside a length such as 44:10 they're minutes and seconds, and the page says so" {
  history = "{both_at_once}\n2025-03-02 20:00,Reef S1E2,TV,44:10"
  expect about_to_add(history).texts(css(".account li"))[1..]
    == ["Lengths with one colon are read as minutes and seconds."]
  expect guessed_for_ana(history) == 2
}

test "times with zones overlap by their true instants, however they're shown" {
  (clock, latest_first): (Str, List<Text>) = each(
    (
      "14:00",
      ["Dune | Mar 1, 2025, 8:00 PM | No answer yet", "Heat | Mar 1, 2025, 2:00 PM | Ana (guess)"],
    ),
    (
      "20:00",
      ["Heat | Mar 1, 2025, 8:00 PM | Ana (guess)", "Dune | Mar 1, 2025, 8:00 PM | Ana (guess)"],
    ),
  )
  history = """
    2025-03-01T{clock}:00-05:00, Heat, TV, 120
    2025-03-01T20:00:00+01:00, Dune, Phone, 120
    """
  tab = with_family(names: ["Ana"], history: history)
  tab.click("Profiles")
  var shown = List<Text>()
  for pile in ["Unassigned", "Ana"] {
    open_profile(tab, pile)
    rows = tab.texts(css("tbody td")).chunks(7).filter(cells => cells.size == 7)
    shown.extend(rows.map(cells => "{cells[1]} | {cells[3]} | {cells[5]}"))
  }

  expect shown == latest_first
}
