// Answering several runs with one reply from a question's card.
import test_tabs { BrowserTab, css, open_tab, role }
import ./visit {
  answer, at_the_card, card, docks_and_reef, docks_history, forecast, open_row, receipt, watchers,
}

with test_tabs

fn listed(tab: BrowserTab, relation: Relation) -> List<Text> {
  tab.texts(css(".related-{relation.name} label > :not(input)"))
    .chunks(4)
    .map(cells => cells.join(" | "))
}

fn ticks(tab: BrowserTab) -> Int { tab.count(css(".related input:checked")) }

fn answered(tab: BrowserTab) -> Text { tab.texts(css(".tally li"))[0] }

test "the card lists the chain and the rest of the series, with nothing ticked" {
  tab = at_the_card(docks_history)
  expect card(tab).starts_with("Docks | TV") and card(tab).ends_with("| 4 viewings")
  expect listed(tab, :chain) == [
    "S1 E3 to S1 E4 | 2 viewings | Phone, in the morning · Mar 3, 2025 to Mar 4, 2025 | No answer yet",
    "S1 E5 | 1 viewing | Tablet, in the afternoon · Mar 5, 2025 | No answer yet",
  ]
  expect listed(tab, :series) == [
    "S1 E1 to S1 E2 | 2 viewings | Laptop, late at night · Mar 5, 2025 to Mar 6, 2025 | No answer yet",
  ]
  expect ticks(tab) == 0 and forecast(tab) == []
  open_row(tab, 3)
  expect tab.texts(css(".related h3")) == ["Rest of the series 3 runs"]
}

test "one reply answers the chain, and one Undo takes it back" {
  tab = at_the_card(docks_history)
  tab.press("a")
  expect forecast(tab) == ["7 viewings will be answered."]
  tab.click(role(:checkbox, "Ana"))
  expect card(tab).ends_with("| 7 viewings")
  expect forecast(tab) == ["Ana: 7 viewings will be answered, and none held back."]
  tab.click("Ana watched this")
  expect receipt(tab) == "Ana: 7 viewings settled, and none held back. That let us guess 2 more."
  expect card(tab).starts_with("Docks | Laptop") and tab.count(css(".upcoming li")) == 0
  expect tab.count(css(".related")) == 0
  tab.click("Undo")
  expect answered(tab) == "0 answered" and ticks(tab) == 0
  tab.click("Redo")
  tab.reload()
  expect watchers(tab) == ["Ana", "Ana", "Ben (guess)", "Ana"]
  tab.click("Profiles")
  expect tab.texts(css(".next")) == ["S1 E8"]
}

test "a key ticks its list, or unticks it if it's all ticked" {
  (keys, count) = each(("as", 9), ("aa", 4), ("s", 6), ("ass", 7))
  tab = at_the_card(docks_history)
  for key in keys.chars { tab.press("{key}") }
  answer(tab, ["Ana"])
  expect answered(tab) == "{count} answered"
}

test "a list that's partly ticked is ticked whole by its button, and the drawings follow" {
  tab = at_the_card(docks_history)
  tab.click(css(".related-chain strong", text: "S1 E5"))
  expect lit(tab) == [5, 5]
  tab.click("Tick all: Same chain of episodes")
  expect ticks(tab) == 2 and lit(tab) == [7, 7]
  tab.click("Untick all: Same chain of episodes")
  expect ticks(tab) == 0 and lit(tab) == [4, 4]
}

// How many marks are lit up in each drawing.
fn lit(tab: BrowserTab) -> List<Int> {
  ["calendar", "staircase"].map(
    name => (tab.attribute(css(".{name} .ink-asked"), "d") else "").bytes.count(c => c == 'M')
  )
}
