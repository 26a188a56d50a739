// What the page does with a paste that has viewings which are already saved.
import test_tabs { BrowserTab, css, open_blank_tab }
import ./visit { answer, at_the_runs, open_row, runs, small_history, with_family }

with test_tabs

// Types it into the box for a newer history, and reads what the page says that it would do.
fn account_of(tab: BrowserTab, history: Str) -> List<Text> {
  tab.click("Family")
  tab.click("Add a newer history")
  tab.type("Paste your viewing history", history)
  tab.texts(css(".account li"))
}

test "a history that's pasted again in another time zone adds nothing" {
  set_time_limit(120s)
  _ = with_family()
  tab = open_blank_tab()
  tab.set_time_zone("Asia/Tokyo")
  tab.visit("/")
  expect account_of(tab, small_history)
    == ["There's nothing new to add.", "Skipping 14 repeated viewings."]
}

// The export was made five minutes into E3.
const made_during_e3 = """
  2025-03-01 20:00,Docks S1E1,TV,60
  2025-03-02 20:00,Docks S1E2,TV,60
  2025-03-03 20:00,Docks S1E3,TV,5
  """

test "a viewing that was still on in one export overlaps what the next export says it does" {
  tab = at_the_runs(made_during_e3)
  open_row(tab, 1)
  answer(tab, ["Ana"])
  _ = account_of(tab, "2025-03-03 20:00,Docks S1E3,TV,60\n2025-03-03 20:30,Docks S1E4,Phone,60")
  tab.click("Add 1 viewing")
  expect runs(tab) == [
    "Docks | S1 E1 to S1 E3 | TV | Evening | 3 | Ana",
    "Docks | S1 E4 | Phone | Evening | 1 | Ben (guess)",
  ]
}
