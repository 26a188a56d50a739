// What the page makes of times and lengths that could be read in two ways.
import test_tabs { BrowserTab, css, open_tab }
import ./visit { runs, with_family }

with test_tabs

fn about_to_add(history: Str) -> BrowserTab {
  tab = open_tab("/")
  tab.type("Paste your viewing history", history)
  tab
}

test "a line whose time is a range is left out and reported" {
  (film, episode) = each(("20:00-23:00", "20:15-21:00"), ("08:00-11:00", "08:15-09:00"))
  history = """
    Date,Time,Title,Screen,Minutes
    2025-03-01,{film},Titanic,TV,180
    2025-03-01,{episode},Docks S1E1,Phone,45
    2025-03-02,20:00,Heat,TV,170
    """
  expect about_to_add(history).texts(css(".bad-lines p")) == [
    "Line 2 has no date that can be read: 2025-03-01,{film},Titanic,TV,180",
    "Line 3 has no date that can be read: 2025-03-01,{episode},Docks S1E1,Phone,45",
  ]
  expect runs(with_family(names: ["Ana"], history: history))
    == ["Heat | Film | TV | Evening | 1 | Ana (guess)"]
}
