// Answering several runs with one reply from a question's card.
import test_tabs { BrowserTab, css, open_tab, role }
import ./histories { docks_and_reef, docks_history }
import ./visit {
  add_history, ana_and_ben, answer, at_the_queue, card, forecast, open_row, open_run, receipt, runs,
  watchers,
}

with test_tabs

fn listed(tab: BrowserTab, relation: Relation) -> List<Text> {
  tab.texts(css(".related-{relation.name} label > :not(input)"))
    .chunks(4)
    .map(cells => cells.join(" | "))
}

fn ticks(tab: BrowserTab) -> Int { tab.count(css(".related input:checked")) }

fn press_each(tab: BrowserTab, keys: Str) {
  for key in keys.chars { tab.press("{key}") }
}

fn answered(tab: BrowserTab) -> Text { tab.texts(css(".tally li"))[0] }

test "the card lists the chain and the rest of the series, with nothing ticked" {
  tab = at_the_queue(names: ana_and_ben, history: docks_history)
  expect card(tab).starts_with("Docks | TV") and card(tab).ends_with("| 4 viewings")
  expect listed(tab, :chain) == [
    "S1 E3 to S1 E4 | 2 viewings | Phone, in the morning · Mar 3, 2025 to Mar 4, 2025 | No answer yet",
    "S1 E5 | 1 viewing | Tablet, in the afternoon · Mar 5, 2025 | No answer yet",
  ]
  expect listed(tab, :series) == [
    "S1 E1 to S1 E2 | 2 viewings | Laptop, late at night · Mar 5, 2025 to Mar 6, 2025 | No answer yet",
  ]
  expect ticks(tab) == 0 and forecast(tab) == []
  open_row(tab, 3)
  expect tab.texts(css(".related h3")) == ["Rest of the series 3 runs"]
}

test "one reply answers the chain, and one Undo takes it back" {
  tab = at_the_queue(names: ana_and_ben, history: docks_history)
  tab.press("a")
  expect forecast(tab) == ["7 viewings will be answered."]
  tab.click(role(:checkbox, "Ana"))
  expect card(tab).ends_with("| 7 viewings")
  expect forecast(tab) == ["Ana: 7 viewings will be answered, and none held back."]
  tab.click("Ana watched this")
  expect receipt(tab) == "Ana: 7 viewings settled, and none held back. That let us guess 2 more."
  expect card(tab).starts_with("Docks | Laptop") and tab.count(css(".upcoming li")) == 0
  expect tab.count(css(".related")) == 0
  tab.click("Undo")
  expect answered(tab) == "0 answered" and ticks(tab) == 0
  tab.click("Redo")
  tab.reload()
  expect watchers(tab) == ["Ana", "Ana", "Ben (guess)", "Ana"]
  tab.click("Profiles")
  expect tab.texts(css(".next")) == ["S1 E8"]
}

test "a key ticks its list, or unticks it if it's all ticked" {
  (keys, count) = each(("as", 9), ("aa", 4), ("s", 6), ("ass", 7))
  tab = at_the_queue(names: ana_and_ben, history: docks_history)
  press_each(tab, keys)
  answer(tab, ["Ana"])
  expect answered(tab) == "{count} answered"
}

test "a list that's partly ticked is ticked whole by its button, and the drawings follow" {
  tab = at_the_queue(names: ana_and_ben, history: docks_history)
  tab.click(css(".related-chain strong", text: "S1 E5"))
  expect lit(tab) == [5, 5]
  tab.click("Tick all: Same chain of episodes")
  expect ticks(tab) == 2 and lit(tab) == [7, 7]
  tab.click("Untick all: Same chain of episodes")
  expect ticks(tab) == 0 and lit(tab) == [4, 4]
}

// How many marks are lit up in each drawing.
fn lit(tab: BrowserTab) -> List<Int> {
  ["calendar", "staircase"].map(
    name => (tab.attribute(css(".{name} .ink-asked"), "d") else "").bytes.count(c => c == 'M')
  )
}

// Reef is Ana's, and the TV's run is open with its chain ticked.
fn with_reef_answered() -> BrowserTab {
  tab = at_the_queue(names: ana_and_ben, history: docks_and_reef)
  open_row(tab, 5)
  answer(tab, ["Ana"])
  open_row(tab, 1)
  tab.press("a")
  tab
}

test "an added viewing is held back while Ana is at another screen, and can still be given to her" {
  tab = with_reef_answered()
  tab.click(role(:checkbox, "Ana"))
  expect card(tab).ends_with("| 6 viewings") and tab.count(role(:alert)) == 0
  expect forecast(tab) == [
    "Ana: 6 viewings will be answered, and 1 held back.",
    "1 was on at the same time as a viewing that's already answered for Ana.",
    "“A guest” or “Nobody remembers” answers 7.",
  ]
  tab.click("Ana watched this")
  expect receipt(tab).starts_with("Ana: 6 viewings settled, and 1 held back.")
  expect watchers(tab)[1] == "Ana × 1 Ben (guess) × 1"
  tab.click("Queue")
  open_run(tab, "Docks Phone")
  expect card(tab) == "Docks | Phone, in the morning | S1 E4 | Mar 4, 2025 | 1 viewing"
  tab.click(role(:checkbox, "Ana"))
  expect tab.texts(role(:alert)) == ["That puts Ana at two screens at once for 1 viewing."]
  tab.click("Ana watched this")
  expect watchers(tab)[1] == "Ana"
}

test "only a reply that names Ana is held back by her other screen" {
  (keys, said) = each(
    ("12y", "Ana and Ben: 6 viewings settled, and 1 held back."),
    ("2y", "Ben: 7 viewings settled, and none held back."),
    ("g", "A guest: 7 viewings settled, and none held back."),
    ("n", "Unassigned: 7 viewings settled, and none held back."),
  )
  tab = with_reef_answered()
  press_each(tab, keys)
  expect receipt(tab).starts_with(said)
}

// Ben has E3, and then the TV's run is open.
fn with_one_for_ben() -> BrowserTab {
  tab = at_the_queue(names: ana_and_ben, history: docks_history)
  open_row(tab, 2)
  tab.click("See each viewing, or answer for only some")
  tab.click(css(".viewings label:last-child input"))
  answer(tab, ["Ben"])
  open_row(tab, 1)
  tab
}

test "an added run keeps the answers that it has, and a change of mind leaves them too" {
  tab = with_one_for_ben()
  expect listed(tab, :chain)[0]
    == "S1 E4 | 1 viewing | Phone, in the morning · Mar 4, 2025 | Ben (guess)"
  press_each(tab, "a1y")
  expect receipt(tab).starts_with("Ana: 6 viewings settled")
  expect watchers(tab)[..2] == ["Ana", "Ben × 1 Ana × 1"]
  open_row(tab, 1)
  expect listed(tab, :series) == []
    and listed(tab, :chain) == [
      "S1 E4 | 1 viewing | Phone, in the morning · Mar 4, 2025 | Ana",
      "S1 E5 | 1 viewing | Tablet, in the afternoon · Mar 5, 2025 | Ana",
    ]
  press_each(tab, "ag")
  expect receipt(tab).starts_with("A guest: 6 viewings settled")
  expect watchers(tab)[..2] == ["A guest", "Ben × 1 A guest × 1"] and watchers(tab)[3] == "A guest"
  open_row(tab, 2)
  expect tab.is_visible("Keep as it is") and tab.count(css(".related")) == 0
}

test "a change of mind leaves a viewing that's held back with its old answer" {
  tab = with_reef_answered()
  answer(tab, ["Ben"])
  open_row(tab, 1)
  press_each(tab, "a1y")
  expect receipt(tab).starts_with("Ana: 6 viewings settled, and 1 held back.")
  expect watchers(tab)[1] == "Ana × 1 Ben × 1"
}

test "a yes with nobody ticked covers only the viewings that have the question's guess" {
  tab = at_the_queue(names: ana_and_ben, history: docks_history)
  answer(tab, ["Ana"])
  open_row(tab, 4)
  press_each(tab, "as")
  expect card(tab).ends_with("| 3 viewings")
    and forecast(tab) == [
      "Ana: 3 viewings will be answered, and none held back.",
      "“A guest” or “Nobody remembers” answers 5.",
    ]
  tab.click("Yes, it was Ana")
  expect watchers(tab) == ["Ana", "Ana", "Ben (guess)", "Ana"]
}

test "what's unticked of the question's own run is asked about next, however many were added" {
  (control, left) =
    each((".viewings label:first-child input", "1 viewing"), ("details button", "4 viewings"))
  tab = at_the_queue(names: ana_and_ben, history: docks_history)
  tab.click("See each viewing, or answer for only some")
  tab.click(css(control))
  press_each(tab, "a")
  answer(tab, ["Ana"])
  expect card(tab).starts_with("Docks | TV") and card(tab).ends_with("| {left}")
}

const six_films = """
  2025-03-08 20:00, Dune, TV, 120
  2025-03-09 20:00, Heat, TV, 120
  2025-03-10 20:00, Jaws, TV, 120
  2025-03-10 20:30, Rocky, TV, 120
  2025-03-11 10:00, Up, TV, 120
  2025-03-12 20:00, Alien, Laptop, 120
  """

fn titles(tab: BrowserTab) -> List<Text> { tab.texts(css(".related-films strong")) }

fn films_of_ben(tab: BrowserTab) -> List<Text> {
  runs(tab).filter(row => row.ends_with("| Ben")).map(row => Text(row.cut(' ').0))
}

test "two added films that were on at once are both held back" {
  tab = at_the_queue(names: ana_and_ben, history: six_films)
  expect card(tab).starts_with("Dune") and titles(tab) == ["Heat", "Jaws", "Rocky"]
  press_each(tab, "a2")
  expect forecast(tab)[..2] == [
    "Ben: 2 viewings will be answered, and 2 held back.",
    "2 were on at the same time as another viewing in this reply.",
  ]
  tab.press("y")
  expect films_of_ben(tab) == ["Dune", "Heat"]
}

test "a film that's unticked holds nothing back" {
  tab = at_the_queue(names: ana_and_ben, history: six_films)
  tab.press("a")
  tab.click(css(".related strong", text: "Rocky"))
  answer(tab, ["Ben"])
  expect films_of_ben(tab) == ["Dune", "Heat", "Jaws"]
}

test "the question's own film is never held back" {
  tab = at_the_queue(names: ana_and_ben, history: six_films)
  open_row(tab, 3)
  press_each(tab, "a2")
  expect card(tab).starts_with("Jaws") and tab.count(role(:alert)) == 0
  tab.press("y")
  expect films_of_ben(tab) == ["Dune", "Heat", "Jaws"]
}

test "a film's guess is explained beside its list" {
  tab = at_the_queue(names: ana_and_ben, history: six_films)
  answer(tab, ["Ben"])
  open_row(tab, 2)
  expect titles(tab) == ["Jaws", "Rocky"] and tab.is_visible("Guess: Ben")
}

test "in a short export, a film lists all the others" {
  tab = at_the_queue(
    names: ana_and_ben,
    history: "Title,Date\nAlien,3/12/25\nUp,3/11/25\nRocky,3/10/25\nJaws,3/10/25\nHeat,3/9/25\nDune,3/8/25",
  )
  expect card(tab).starts_with("Dune") and titles(tab) == ["Heat", "Jaws", "Rocky", "Up", "Alien"]
  press_each(tab, "a2y")
  expect films_of_ben(tab).size == 6
}

test "only the question's own run is put off, and its ticks are dropped" {
  tab = at_the_queue(names: ana_and_ben, history: docks_history)
  tab.press("a")
  tab.click("Ask me later")
  expect card(tab).starts_with("Docks | Phone") and ticks(tab) == 0
  expect tab.texts(css(".upcoming .number")) == ["2", "1", "4"]
  open_run(tab, "Docks TV")
  expect ticks(tab) == 0 and card(tab).ends_with("| 4 viewings")
}

test "a reply leaves what another tab has answered meanwhile" {
  tab = at_the_queue(names: ana_and_ben, history: docks_history)
  press_each(tab, "a1")
  other = open_tab("/")
  open_row(other, 4)
  answer(other, ["Ben"])
  expect card(tab).starts_with("Docks | TV") and card(tab).ends_with("| 6 viewings")
  tab.click("Ana watched this")
  expect receipt(tab).starts_with("Ana: 6 viewings settled")
  expect watchers(tab)[..2] == ["Ana", "Ana"] and watchers(tab)[3] == "Ben"
}

test "a tick alone keeps the question on the screen" {
  is_ticked = each(true, false)
  tab = at_the_queue(names: ana_and_ben, history: docks_history)
  if is_ticked { tab.press("s") }
  other = open_tab("/")
  other.click("See each viewing, or answer for only some")
  other.click("Untick all")
  for row in 1..=3 { other.click(css(".viewings label:nth-child({row}) input")) }
  other.click("Nobody remembers")
  expect card(tab).starts_with(if is_ticked { "Docks | TV" } else { "Docks | Phone" })
}

test "ticks for unanswered viewings don't pass to the answers that another tab gives them" {
  tab = at_the_queue(names: ana_and_ben, history: docks_history)
  open_row(tab, 1)
  press_each(tab, "a1")
  press_each(open_tab("/"), "a2y")
  expect listed(tab, :chain).size == 2 and ticks(tab) == 0
  tab.click("Ana watched this")
  expect watchers(tab)[..2] == ["Ana", "Ben"]
}

test "a paste that changes the runs drops the ticks" {
  tab = at_the_queue(names: ana_and_ben, history: docks_history)
  tab.press("a")
  other = open_tab("/")
  add_history(other, "2020-01-01 20:00, Old Film, TV, 90")
  expect card(tab).starts_with("Docks | TV") and ticks(tab) == 0
}
