// The steps that page tests share. Their histories are in histories.tests.
import test_tabs { BrowserTab, css, open_tab, role }
import ./histories { small_history }

pub const ana_and_ben: [Str] = ["Ana", "Ben"]
const ana_ben_and_cy: [Str] = ["Ana", "Ben", "Cy"]

pub fn paste(tab: BrowserTab, history: Str) {
  tab.type("Paste your viewing history", history)
  tab.click(css("form button.primary"))
}

// The box for a newer history stays open while Family shows, so this comes to it afresh.
fn open_paste_form(tab: BrowserTab) {
  for control in ["Runs", "Family", "Add a newer history"] { tab.click(control) }
}

pub fn add_history(tab: BrowserTab, history: Str) {
  open_paste_form(tab)
  paste(tab, history)
}

// Types it into the box for a newer history, and reads what the page says, with any warning.
pub fn account_of(tab: BrowserTab, history: Str) -> List<Text> {
  open_paste_form(tab)
  tab.type("Paste your viewing history", history)
  tab.texts(css(".account li, .twice strong"))
}

pub fn adds_nothing(tab: BrowserTab, history: Str) -> Bool {
  account_of(tab, history).has("There's nothing new to add.") and tab.is_disabled("Add viewings")
}

// Opens the page with a history and these people, on the Family screen.
pub fn with_family(names: [Str] = ana_ben_and_cy, history: Str = small_history) -> BrowserTab {
  tab = open_tab("/")
  paste(tab, history)
  for name in names {
    tab.type("Name", name)
    tab.click("Add person")
  }

  tab
}

// The same, at the first question.
pub fn at_the_queue(names: [Str] = ana_ben_and_cy, history: Str = small_history) -> BrowserTab {
  tab = with_family(names: names, history: history)
  tab.click("Go to the questions")
  tab
}

// The title, the facts and the size on the question's card.
pub fn card(tab: BrowserTab) -> Text {
  tab.texts(css(".question h2, .facts li:not(.usual), .size")).join(" | ")
}

pub fn answer(tab: BrowserTab, names: [Str]) {
  for name in names { tab.click(role(:checkbox, name)) }
  tab.click(css(".confirm"))
}

// Picks a run from those that are waiting, by how its button's text begins.
pub fn open_run(tab: BrowserTab, start: Str) {
  label = tab.texts(css(".upcoming button")).first_where(it => it.starts_with(start))
    else panic("no such run")
  tab.click(css(".upcoming button", text: label))
}

// Ana has watched the later Docks, and with Ben the earlier. Cy has Roses on the tablet, so she's
// guessed for the phone. The film has no answer.
pub fn at_the_profiles() -> BrowserTab {
  tab = at_the_queue()
  answer(tab, ["Ana"])
  answer(tab, ["Cy"])
  answer(tab, ["Ana", "Ben"])
  tab.click("Profiles")
  tab
}

pub fn open_profile(tab: BrowserTab, name: Str) { tab.click(css(".piles .name", text: name)) }

// Goes to their profile, and reads each series' name, next episode and count of episodes.
pub fn up_next(tab: BrowserTab, name: Str) -> List<Text> {
  tab.click("Profiles")
  open_profile(tab, name)
  tab.texts(css(".bookmark h4, .next, .seen"))
}

// Goes to that profile, and returns the text of its download.
pub fn download(tab: BrowserTab, name: Str) -> Text {
  tab.click("Profiles")
  open_profile(tab, name)
  tab.click("Download")
  tab.downloads()[0].text().replace("\r", "")
}

// Ana and Ben, with this history, on the Runs screen.
pub fn at_the_runs(history: Str) -> BrowserTab {
  tab = with_family(names: ana_and_ben, history: history)
  tab.click("Runs")
  tab
}

// Goes to the Runs screen, and reads its rows.
pub fn runs(tab: BrowserTab) -> List<Text> {
  tab.click("Runs")
  tab.texts(css("tbody td")).chunks(7).map(cells => cells[1..].join(" | "))
}

// Opens the question for a row of the Runs screen, counting from 1.
pub fn open_row(tab: BrowserTab, number: Int) {
  tab.click("Runs")
  tab.click(css("tbody tr:nth-child({number}) button"))
}

// Ticks a row of whichever table is showing, counting from 1.
pub fn tick_row(tab: BrowserTab, number: Int) {
  tab.click(css("tbody tr:nth-child({number}) input"))
}

pub fn answer_row(tab: BrowserTab, number: Int, name: Str) {
  open_row(tab, number)
  answer(tab, [name])
}

// Whether the question for each run says that two people were at different points.
pub fn says_two_people(tab: BrowserTab) -> List<Bool> {
  var said = List<Bool>()
  for row in 1..=runs(tab).size {
    open_row(tab, row)
    said.push(tab.is_visible("Two people were at different points."))
  }

  said
}

pub fn forecast(tab: BrowserTab) -> List<Text> { tab.texts(css(".forecast p")) }

pub fn receipt(tab: BrowserTab) -> Text { tab.texts(css(".receipt")).join("") }

// Goes to the Runs screen, and reads who watched each.
pub fn watchers(tab: BrowserTab) -> List<Text> {
  tab.click("Runs")
  tab.texts(css("tbody .shares"))
}

pub fn name_screen(tab: BrowserTab, screen: Str, name: Str) {
  tab.click("Family")
  tab.type("Our name for {screen}", name)
  tab.press("enter")
}

pub fn name_both_phones(tab: BrowserTab, name: Str) {
  for screen in ["Apple iPhone 12", "Apple iPhone 15"] { name_screen(tab, screen, name) }
}
