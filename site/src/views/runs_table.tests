import test_tabs { css, role }
import ./visit { answer, at_the_profiles, at_the_queue, card }

with test_tabs

test "every run is listed, the longest first, with who watched it" {
  tab = at_the_profiles()
  tab.click("Runs")
  expect tab.texts(css("tbody td")).chunks(6).map(cells => cells.join(" | ")) == [
    "Docks | S1 E5 to S2 E1 | TV | Evening | 5 | Ana",
    "Roses | S1 E1 to S1 E4 | Tablet | Evening | 4 | Cy",
    "Docks | S1 E1 to S1 E3 | TV | Evening | 3 | Ana and Ben",
    "Roses | S1 E5 | Phone | Morning | 1 | Cy (guess)",
    "Big Film | Film | Laptop | Afternoon | 1 | No answer yet",
  ]
}

test "a changed answer changes the guesses that came from it" {
  tab = at_the_profiles()
  tab.click("Runs")
  tab.click(css("tbody tr:nth-child(2) button"))
  expect tab.texts(css(".said")) == ["You said: Cy"]
  answer(tab, ["Ben"])
  tab.click("Runs")
  expect tab.texts(css(".shares")) == ["Ana", "Ben", "Ana and Ben", "Ben (guess)", "No answer yet"]
}

test "an answered run can be looked at and left as it is" {
  tab = at_the_profiles()
  tab.click("Runs")
  tab.click(css("tbody tr:nth-child(1) button"))
  tab.click(role(:checkbox, "Ben"))
  tab.click("Keep as it is")
  expect card(tab).starts_with("Big Film")
  expect tab.texts(css(".tally li")) == ["12 answered", "1 guessed", "1 unassigned"]
}

test "a run that's partly answered shows each part" {
  tab = at_the_queue()
  tab.click("See each viewing, or answer for only some")
  tab.click(role(:checkbox, "S1 E6, Mar 2, 2025, 8:00 PM"))
  tab.click("A guest")
  tab.click("Runs")
  expect tab.texts(css(".shares"))[0] == "A guest × 4 No answer yet × 1"
}
