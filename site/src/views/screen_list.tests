// Naming the screens under Family, and what that does to the rest of the page.
import test_tabs { BrowserTab, css, open_tab, role, wait }
import ./histories { four_screens }
import ./visit {
  account_of, ana_and_ben, answer, at_the_queue, card, download, name_both_phones, name_screen,
  open_profile, paste, runs, tick_row, watchers, with_family,
}

with test_tabs

const samsung = "Samsung 2015 Tizen TV"

fn start() -> BrowserTab { with_family(names: ana_and_ben, history: four_screens) }

fn listed(tab: BrowserTab) -> List<Text> {
  tab.click("Family")
  tab.texts(css(".screens label span"))
}

fn open_title(tab: BrowserTab, title: Str) {
  tab.click("Runs")
  tab.click(css("tbody button", text: title))
}

fn screen_of(tab: BrowserTab, title: Str) -> Text {
  open_title(tab, title)
  tab.texts(css(".facts li"))[0]
}

test "Family lists the screens, the busiest first and then alphabetically" {
  expect listed(start()) == [
    "Apple iPhone 12 2 viewings",
    "Apple iPhone 15 2 viewings",
    "Roku 3 1 viewing",
    "Samsung 2015 Tizen TV 1 viewing",
  ]
}

test "capitals and accents don't upset the alphabet" {
  history = ["Roku", "iPad", "Écran", "Apple TV"].map(it => "2025-03-01 08:00, Up, {it}").join("\n")
  tab = with_family(names: [], history: history)
  expect tab.texts(css(".screens strong")) == ["Apple TV", "Écran", "iPad", "Roku"]
}

test "a name is on the card and in the tables and their searches, until it's blanked" {
  set_time_limit(120s)
  tab = start()
  name_screen(tab, samsung, " Living room ")
  if each(false, true) { tab.reload() }
  expect screen_of(tab, "Dune") == "Living room, in the evening"
  tab.click("Runs")
  tab.type("Search", "living")
  wait(1s)
  expect runs(tab) == ["Dune | Film | Living room | Evening | 1 | No answer yet"]
  tab.click("Profiles")
  open_profile(tab, "Unassigned")
  tab.type("Search", "living")
  wait(1s)
  expect tab.count(css("tbody tr")) == 1 and tab.is_visible(css("td", text: "Living room"))
  tab.click("Family")
  expect tab.value("Our name for {samsung}") == "Living room"
  name_screen(tab, samsung, "")
  expect screen_of(tab, "Dune") == "Samsung 2015 Tizen TV, in the evening"
}

test "two screens with one name share a run and a filter, and each change is one Undo" {
  set_time_limit(120s)
  tab = start()
  name_both_phones(tab, "Phone")
  tab.click("Queue")
  expect card(tab)
    == "Docks | Phone, in the morning | S1 E1 to S1 E3 | Mar 1, 2025 to Mar 3, 2025 | 3 viewings"
  expect listed(tab).size == 4 and runs(tab).size == 5
  tab.click("Filter by Screen")
  expect tab.texts(css("[popover] label"))
    == ["Phone 2", "Roku 3 1", "{samsung} 1", "Unknown screen 1"]
  tab.press("escape")
  tab.click("Undo")
  expect runs(tab).map(row => row.split('|').list()[2].trim())
    == ["Phone", "Apple iPhone 15", "Apple iPhone 15", samsung, "Roku 3", "Unknown screen"]
  tab.click("Redo")
  expect runs(tab).size == 5
}

test "what's learned about one screen helps with its namesake, and no answer changes" {
  set_time_limit(120s)
  tab = at_the_queue(names: ana_and_ben, history: four_screens)
  answer(tab, ["Ben"])
  before = runs(tab)
  expect before[..3] == [
    "Docks | S1 E1 to S1 E2 | Apple iPhone 12 | Morning | 2 | Ben",
    "Docks | S1 E3 | Apple iPhone 15 | Morning | 1 | Ben (guess)",
    "Reef | S1 E1 | Apple iPhone 15 | Morning | 1 | No answer yet",
  ]

  name_both_phones(tab, "Phone")
  expect watchers(tab)[..2] == ["Ben × 2 Ben (guess) × 1", "Ben (guess)"]
  open_title(tab, "Docks")
  expect card(tab) == "Docks | Phone, in the morning | S1 E3 | Mar 3, 2025 | 1 viewing"
  open_title(tab, "Reef")
  expect tab.texts(css(".offer p")) == [
    "Ben alone watched 2 of the 2 answered viewings on Phone in the morning.",
    "Ben alone watched 2 of the 2 answered viewings on Phone at any time.",
  ]

  name_both_phones(tab, "")
  expect runs(tab) == before and before.size == 6
}

test "a screen can take another's name from the history, and doesn't follow when that's renamed" {
  set_time_limit(120s)
  tab = start()
  open_title(tab, "Dune")
  expect tab.count(css(".related strong")) == 0
  name_screen(tab, samsung, "Roku 3")
  open_title(tab, "Dune")
  expect tab.texts(css(".related strong")) == ["Heat"]
  name_screen(tab, "Roku 3", "Bedroom")
  expect screen_of(tab, "Heat") == "Bedroom, in the evening"
  expect screen_of(tab, "Dune") == "Roku 3, in the evening"
  expect tab.count(css(".related strong")) == 0
}

test "a later paste's viewings get the name, and its repeats are still known" {
  tab = start()
  name_both_phones(tab, "Phone")
  tab.click("Add a newer history")
  paste(tab, "{each("", four_screens)}\n2025-03-08 08:00, Docks S1E4, Apple iPhone 15, 45")
  tab.click("Queue")
  expect card(tab)
    == "Docks | Phone, in the morning | S1 E1 to S1 E4 | Mar 1, 2025 to Mar 8, 2025 | 4 viewings"
  expect listed(tab)[..2] == ["Apple iPhone 15 3 viewings", "Apple iPhone 12 2 viewings"]
}

test "Unknown screen is refused as a name, and erasing forgets the names" {
  set_time_limit(120s)
  tab = start()
  name_screen(tab, "Roku 3", "unknown screen")
  expect tab.texts(role(:alert))
    == ["“Unknown screen” is kept for viewings that have no screen. Choose another name."]
  expect tab.value("Our name for Roku 3") == ""
  expect screen_of(tab, "Heat") == "Roku 3, in the evening"
  name_screen(tab, "Roku 3", "Bedroom")
  tab.click("Erase everything")
  tab.click("Erase")
  paste(tab, four_screens)
  expect screen_of(tab, "Heat") == "Roku 3, in the evening"
}

test "a download has the family's name, after a reload too" {
  tab = start()
  name_screen(tab, samsung, " Living room ")
  if each(false, true) { tab.reload() }
  expect download(tab, "Unassigned").lines()[5..] == [
    "2025-03-05,20:00:00,Dune,,,Living room,7200,,In the queue",
    "2025-03-06,20:00:00,Heat,,,Roku 3,7200,,In the queue",
    "2025-03-07,13:00:00,Up,,,Unknown screen,5400,,In the queue",
  ]
}

type Since = nothing | renamed | blanked | undone

test "a download adds nothing, whatever has become of its names" {
  set_time_limit(120s)
  tab = start()
  name_both_phones(tab, "Phone")
  text = download(tab, "Unassigned")
  match each(Since.all) {
    :nothing => {}
    :renamed => name_both_phones(tab, "Mobile")
    :blanked => name_both_phones(tab, "")
    :undone => tab.click("Undo")
  }

  tab.reload()
  expect account_of(tab, text) == ["There's nothing new to add.", "Skipping 7 repeated viewings."]
  paste(tab, "{text}2025-03-09,20:00:00,Jaws,,,Roku 3,7200,,In the queue")
  expect tab.texts(css(".summary"))[0].starts_with("8 viewings")
}

test "erasing leaves no screen's name stored, even one that was downloaded" {
  tab = start()
  name_screen(tab, "Roku 3", "Bedroom")
  _ = download(tab, "Unassigned")
  expect (tab.stored(:local, "downloaded") else "").contains("Bedroom")
  tab.click("Family")
  tab.click("Erase everything")
  tab.click("Erase")
  expect not tab.stored_keys(:local)
    .any(key => (tab.stored(:local, key) else "").contains("Bedroom"))
}

test "a refused name, or the same one again, takes no Undo" {
  tab = start()
  name_screen(tab, "Roku 3", "Bedroom")
  name_screen(tab, "Roku 3", each("Bedroom ", "Unknown Screen"))
  expect tab.value("Our name for Roku 3") == "Bedroom"
  tab.click("Undo")
  expect tab.value("Our name for Roku 3") == "" and tab.count(css(".people li")) == 2
}

test "a short export has no list of screens" {
  tab = with_family(history: "Title,Date\nD: Season 1: Fog,1/14/25")
  expect tab.is_visible("The history") and tab.count(css(".screens")) == 0
}

test "a name from another tab drops the ticks on a card, if it changes the runs" {
  tab = at_the_queue(names: ana_and_ben, history: four_screens)
  tab.click(role(:checkbox, "Ana"))
  tab.press("a")
  other = open_tab("/")
  name_screen(other, "Apple iPhone 12", "Phone")
  expect tab.is_checked(role(:checkbox, "Ana")) and tab.count(css(".related :checked")) == 1
  name_screen(other, "Apple iPhone 15", "Phone")
  expect card(tab)
    == "Docks | Phone, in the morning | S1 E1 to S1 E3 | Mar 1, 2025 to Mar 3, 2025 | 3 viewings"
  expect not tab.is_checked(role(:checkbox, "Ana")) and tab.is_disabled("Pick who watched")
}

test "a name that changes the runs drops the ticks under Runs, and so does its Undo" {
  set_time_limit(120s)
  tab = start()
  name_both_phones(tab, "Phone")
  tab.click("Runs")
  tick_row(tab, 2)
  expect tab.count(css("tbody :checked")) == 1
  if each(false, true) {
    tab.click("Undo")
  } else {
    name_screen(open_tab("/"), "Apple iPhone 12", "")
  }

  expect tab.count(css("tbody tr")) == 6 and tab.count(css("tbody :checked")) == 0
}

test "a half-typed name outlasts another tab's changes, and is saved on leaving its field" {
  tab = start()
  other = open_tab("/")
  tab.type("Our name for Roku 3", "Bedroom")
  answer(other, ["Ben"])
  name_screen(other, samsung, "Living room")
  expect screen_of(tab, "Heat") == "Bedroom, in the evening"
  expect screen_of(tab, "Dune") == "Living room, in the evening"
  expect watchers(tab)[0] == "Ben"
}
