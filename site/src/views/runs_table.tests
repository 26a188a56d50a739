import test_tabs { BrowserTab, css, open_tab, role, wait }
import ./histories { docks_and_reef, docks_history }
import ./visit {
  answer, at_the_profiles, at_the_queue, at_the_runs, card, forecast, paste, receipt, tick_row,
  watchers,
}

with test_tabs

test "every run is listed, the longest first, with who watched it" {
  tab = at_the_profiles()
  tab.click("Runs")
  expect tab.texts(css("tbody td")).chunks(7).map(cells => cells[1..].join(" | ")) == [
    "Docks | S1 E5 to S2 E1 | TV | Evening | 5 | Ana",
    "Roses | S1 E1 to S1 E4 | Tablet | Evening | 4 | Cy",
    "Docks | S1 E1 to S1 E3 | TV | Evening | 3 | Ana and Ben",
    "Roses | S1 E5 | Phone | Morning | 1 | Cy (guess)",
    "Big Film | Film | Laptop | Afternoon | 1 | No answer yet",
  ]
}

test "a changed answer changes the guesses that came from it" {
  tab = at_the_profiles()
  tab.click("Runs")
  tab.click(css("tbody tr:nth-child(2) button"))
  expect tab.texts(css(".said")) == ["You said: Cy"]
  answer(tab, ["Ben"])
  tab.click("Runs")
  expect tab.texts(css(".shares")) == ["Ana", "Ben", "Ana and Ben", "Ben (guess)", "No answer yet"]
}

test "an answered run can be looked at and left as it is" {
  tab = at_the_profiles()
  tab.click("Runs")
  tab.click(css("tbody tr:nth-child(1) button"))
  tab.click(role(:checkbox, "Ben"))
  tab.click("Keep as it is")
  expect card(tab).starts_with("Big Film")
  expect tab.texts(css(".tally li")) == ["12 answered", "1 guessed", "1 unassigned"]
}

test "a run that's partly answered shows each part" {
  tab = at_the_queue()
  tab.click("See each viewing, or answer for only some")
  tab.click(role(:checkbox, "S1 E6, Mar 2, 2025, 8:00 PM"))
  tab.click("A guest")
  tab.click("Runs")
  expect tab.texts(css(".shares"))[0] == "A guest × 4 No answer yet × 1"
}

fn toggle_screen(tab: BrowserTab, screen: Str) {
  tab.click("Filter by Screen")
  tab.click(css("label", text: screen))
  tab.press("escape")
}

test "all that a filter matches is one reply, and a later reply keeps those answers" {
  tab = at_the_runs(docks_and_reef)
  toggle_screen(tab, "Laptop 2")
  tab.click("Tick all 2")
  answer(tab, ["Ben"])
  expect receipt(tab).starts_with("Ben: 3 viewings settled, and none held back.")
  tab.click("Reset")
  expect tab.count(css("tbody input:checked")) == 0
  tab.click("Tick all 5")
  answer(tab, ["Ana"])
  expect receipt(tab) == "Ana: 7 viewings settled, and none held back."
  expect watchers(tab) == ["Ana", "Ana", "Ben", "Ana", "Ben"]
}

test "every ticked row counts as an added run, and one Undo takes the reply back" {
  tab = at_the_runs(docks_and_reef)
  tab.click("Tick all 5")
  expect forecast(tab) == ["10 viewings will be answered."] and tab.is_disabled("Pick who watched")
  tab.click(role(:checkbox, "Ana"))
  expect forecast(tab) == [
    "Ana: 8 viewings will be answered, and 2 held back.",
    "2 were on at the same time as another viewing in this reply.",
    "“A guest” or “Nobody remembers” answers 10.",
  ]
  tab.click("Ana watched these")
  expect receipt(tab).starts_with("Ana: 8 viewings settled, and 2 held back.")
  expect watchers(tab) == ["Ana", "Ana × 1 No answer yet × 1", "Ana", "Ana", "Ana (guess)"]
  tab.click("Undo")
  expect receipt(tab) == "" and watchers(tab) == List.filled(5, "No answer yet")
}

test "a ticked row that a search or a filter hides isn't answered" {
  tab = at_the_runs(docks_and_reef)
  tab.click("Tick all 5")
  if each(true, false) { tab.type("Search", "laptop") } else { toggle_screen(tab, "Laptop 2") }
  wait(1s)
  expect tab.count(css("tbody input:checked")) == 0 and not tab.is_visible("A guest")
  tab.click("Tick all 2")
  tab.click("A guest")
  tab.click("Reset")
  expect watchers(tab) == ["No answer yet", "No answer yet", "A guest", "No answer yet", "A guest"]
  expect tab.count(css("tbody input:checked")) == 0
}

test "nor is one that stops matching the search when another tab's answer gives it a guess" {
  tab = at_the_runs(docks_history)
  tab.type("Search", "no answer")
  wait(1s)
  tab.click("Tick all 4")
  expect forecast(tab) == ["9 viewings will be answered."]
  answer(open_tab("/"), ["Ana"])
  expect tab.count(css("tbody .shares")) == 0 and not tab.is_visible("A guest")
}

test "rows can't be answered if they have answers, or would all be held back" {
  tab = at_the_runs("2025-03-01 20:00, Dune, TV, 120\n2025-03-01 20:30, Heat, Phone, 120")
  tick_row(tab, 1)
  answer(tab, ["Ana"])
  tick_row(tab, 1)
  tab.click(role(:checkbox, "Ana"))
  expect tab.is_disabled("Ana watched these") and tab.is_disabled("A guest")
  tick_row(tab, 2)
  expect forecast(tab)[0] == "Ana: 0 viewings will be answered, and 1 held back."
  expect tab.is_disabled("Ana watched these") and not tab.is_disabled("A guest")
  tab.click("Untick all")
  expect not tab.is_visible("A guest")
}

test "ticked rows follow another tab's answers, and are dropped if it changes the runs" {
  tab = at_the_runs(docks_history)
  tab.click("Tick all 4")
  other = open_tab("/")
  answer(other, ["Ben"])
  expect forecast(tab) == ["5 viewings will be answered."]
  other.click("Family")
  if each(true, false) {
    other.click("Add a newer history")
    paste(other, "2020-01-01 20:00, Old Film, TV, 90")
    expect tab.is_visible("Tick all 5") and tab.count(css("tbody input:checked")) == 0
  } else {
    other.click("Erase everything")
    other.click("Erase")
    expect tab.is_visible("Try it with a made-up family")
  }
}

test "a half-made answer in the queue waits, unless a reply under Runs answers its question" {
  (row, is_kept) = each((4, true), (1, false))
  tab = at_the_runs(docks_history)
  tab.click(css("tbody tr:first-child button"))
  tab.click(role(:checkbox, "Ana"))
  tab.click("Runs")
  tick_row(tab, row)
  tab.click("Nobody remembers")
  tab.click("Queue")
  expect card(tab).starts_with("Docks | TV") == is_kept
  expect tab.is_visible("Ana watched this") == is_kept
}
