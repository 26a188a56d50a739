// What the page does with Netflix's two exports of one history.
import test_tabs { BrowserTab, css }
import ./visit { answer, at_the_runs, open_profile }

with test_tabs

// Each row is a day of March 2025 and a title. Both exports have the latest first.
fn short_export(rows: [(Int, Str)]) -> Text {
  "Title,Date\n{rows.reversed().map(((day, title)) => "{title},3/{day}/25").join("\n")}"
}

fn full_export(rows: [(Int, Str)]) -> Text {
  lines = rows.reversed().map(((day, title)) => "2025-03-{day} 20:00:00,00:50:00,{title},,TV")
  "Start Time,Duration,Title,Supplemental Video Type,Device Type\n{lines.join("\n")}"
}

const numbered: List<(Int, Str)> = [
  (13, "Docks: Season 1: Fog (Episode 1)"),
  (14, "Docks: Season 1: Rain (Episode 2)"),
  (15, "Docks: Season 1: Storm (Episode 3)"),
]

fn answer_every_run(tab: BrowserTab, name: Str) {
  tab.click("Queue")
  while not tab.is_visible("See the profiles") { answer(tab, [name]) }
}

fn answered(history: Str, name: Str) -> BrowserTab {
  tab = at_the_runs(history)
  answer_every_run(tab, name)
  tab
}

// Types it into the box for a newer history, and reads what the page says, with any warning.
fn account_of(tab: BrowserTab, history: Str) -> List<Text> {
  tab.click("Runs")
  tab.click("Family")
  tab.click("Add a newer history")
  tab.type("Paste your viewing history", history)
  tab.texts(css(".account li, .twice strong"))
}

fn add(tab: BrowserTab, history: Str) {
  _ = account_of(tab, history)
  tab.click(css("form button.primary"))
}

fn up_next(tab: BrowserTab, name: Str) -> List<Text> {
  tab.click("Profiles")
  open_profile(tab, name)
  tab.texts(css(".bookmark h4, .next, .seen"))
}

test "a second look at an episode, with no number, is that episode" {
  tab = answered(full_export(numbered), "Ana")
  add(tab, short_export([(20, "Docks: Season 1: Fog")]))
  answer_every_run(tab, "Ana")
  expect up_next(tab, "Ana") == ["Docks", "S1 E4", "Seen 3 of the family's 3 episodes"]
  expect tab.texts(css("tbody tr:first-child td"))[2..4] == ["S1 E1 Fog", "Mar 20, 2025"]
}
