// A small history whose every figure can be worked out by hand, and steps that page tests share.
import test_tabs { BrowserTab, css, open_tab, role }

// There are five runs. Docks has two tracks, which are both on the TV in the evening. Roses E2 is
// on while Docks E7 is, and Roses E5 follows on from the others on another screen.
pub const small_history = """
  Date, Title, Screen, Minutes
  2025-03-01 20:00, Docks S1E5, TV, 60
  2025-03-02 20:00, Docks S1E6, TV, 60
  2025-03-03 20:00, Docks S1E1, TV, 60
  2025-03-03 19:00, Roses S1E1, Tablet, 30
  2025-03-04 20:00, Docks S1E7, TV, 60
  2025-03-04 20:10, Roses S1E2, Tablet, 30
  2025-03-05 20:00, Docks S1E2, TV, 60
  2025-03-06 19:00, Roses S1E3, Tablet, 30
  2025-03-07 19:00, Roses S1E4, Tablet, 30
  2025-03-07 20:00, Docks S1E8, TV, 60
  2025-03-08 08:00, Roses S1E5, Phone, 30
  2025-03-08 20:00, Docks S2E1, TV, 60
  2025-03-09 20:00, Docks S1E3, TV, 60
  2025-03-10 14:00, Big Film, Laptop, 120
  """

pub fn paste(tab: BrowserTab, history: Str) {
  tab.type("Paste your viewing history", history)
  tab.click(css("form button.primary"))
}

// Opens the page with a history and these people, on the Family screen.
pub fn with_family(
  names: [Str] = ["Ana", "Ben", "Cy"],
  history: Str = small_history,
) -> BrowserTab {
  tab = open_tab("/")
  paste(tab, history)
  for name in names {
    tab.type("Name", name)
    tab.click("Add person")
  }

  tab
}

// Opens the page at its first question.
pub fn at_the_queue(history: Str = small_history) -> BrowserTab {
  tab = with_family(history: history)
  tab.click("Go to the questions")
  tab
}

// The title, the facts and the size on the question's card.
pub fn card(tab: BrowserTab) -> Text {
  tab.texts(css(".question h2, .facts li:not(.usual), .size")).join(" | ")
}

pub fn answer(tab: BrowserTab, names: [Str]) {
  for name in names { tab.click(role(:checkbox, name)) }
  tab.click(css(".confirm"))
}

// Picks a run from those that are waiting, by how its button's text begins.
pub fn open_run(tab: BrowserTab, start: Str) {
  label = tab.texts(css(".upcoming button")).first_where(it => it.starts_with(start))
    else panic("no such run")
  tab.click(css(".upcoming button", text: label))
}

// Ana has watched the later Docks, and with Ben the earlier. Cy has Roses on the tablet, so she's
// guessed for the phone. The film has no answer.
pub fn at_the_profiles() -> BrowserTab {
  tab = at_the_queue()
  answer(tab, ["Ana"])
  answer(tab, ["Cy"])
  answer(tab, ["Ana", "Ben"])
  tab.click("Profiles")
  tab
}

pub fn open_profile(tab: BrowserTab, name: Str) { tab.click(css(".piles .name", text: name)) }

// Ana and Ben, with this history, on the Runs screen.
pub fn at_the_runs(history: Str) -> BrowserTab {
  tab = with_family(names: ["Ana", "Ben"], history: history)
  tab.click("Runs")
  tab
}

// Goes to the Runs screen, and reads its rows.
pub fn runs(tab: BrowserTab) -> List<Text> {
  tab.click("Runs")
  tab.texts(css("tbody td")).chunks(7).map(cells => cells[1..].join(" | "))
}

// Opens the question for a row of the Runs screen, counting from 1.
pub fn open_row(tab: BrowserTab, number: Int) {
  tab.click("Runs")
  tab.click(css("tbody tr:nth-child({number}) button"))
}

pub fn answer_row(tab: BrowserTab, number: Int, name: Str) {
  open_row(tab, number)
  answer(tab, [name])
}

// Whether the question for each run says that two people were at different points.
pub fn says_two_people(tab: BrowserTab) -> List<Bool> {
  var said = List<Bool>()
  for row in 1..=runs(tab).size {
    open_row(tab, row)
    said.push(tab.is_visible("Two people were at different points."))
  }

  said
}

// Under Runs, these are the TV's 4, the phone's 2, the laptop's 2 and the tablet's 1. The laptop is
// in a chain of its own.
pub const docks_history = """
  2025-03-01 20:00, Docks S1E1, TV, 45
  2025-03-02 20:00, Docks S1E2, TV, 45
  2025-03-03 08:00, Docks S1E3, Phone, 45
  2025-03-04 08:00, Docks S1E4, Phone, 45
  2025-03-05 13:00, Docks S1E5, Tablet, 45
  2025-03-05 23:00, Docks S1E1, Laptop, 45
  2025-03-06 20:00, Docks S1E6, TV, 45
  2025-03-06 23:00, Docks S1E2, Laptop, 45
  2025-03-07 20:00, Docks S1E7, TV, 45
  """

// Reef is the fifth run, and is on at once with Docks E4.
pub const docks_and_reef = docks_history + "\n2025-03-04 08:10, Reef S1E1, Laptop, 30"

// Ana and Ben, with this history, at its first question.
pub fn at_the_card(history: Str) -> BrowserTab {
  tab = with_family(names: ["Ana", "Ben"], history: history)
  tab.click("Go to the questions")
  tab
}

pub fn forecast(tab: BrowserTab) -> List<Text> { tab.texts(css(".forecast p")) }

pub fn receipt(tab: BrowserTab) -> Text { tab.texts(css(".receipt")).join("") }

// Goes to the Runs screen, and reads who watched each.
pub fn watchers(tab: BrowserTab) -> List<Text> {
  tab.click("Runs")
  tab.texts(css("tbody .shares"))
}

// It makes six runs, on four screens and an unknown one.
pub const four_screens = """
  2025-03-01 08:00, Docks S1E1, Apple iPhone 12, 45
  2025-03-02 08:00, Docks S1E2, Apple iPhone 12, 45
  2025-03-03 08:00, Docks S1E3, Apple iPhone 15, 45
  2025-03-04 08:00, Reef S1E1, Apple iPhone 15, 30
  2025-03-05 20:00, Dune, Samsung 2015 Tizen TV, 120
  2025-03-06 20:00, Heat, Roku 3, 120
  2025-03-07 13:00, Up, , 90
  """

pub fn name_screen(tab: BrowserTab, screen: Str, name: Str) {
  tab.click("Family")
  tab.type("Our name for {screen}", name)
  tab.press("enter")
}

pub fn name_both_phones(tab: BrowserTab, name: Str) {
  for screen in ["Apple iPhone 12", "Apple iPhone 15"] { name_screen(tab, screen, name) }
}
