// What the page does with a paste that has viewings which are already saved.
import test_tabs { css, open_blank_tab }
import ./histories { small_history }
import ./visit {
  account_of, answer, at_the_queue, at_the_runs, card, download, open_row, runs, with_family,
}

with test_tabs

test "a history that's pasted again in another time zone adds nothing" {
  set_time_limit(120s)
  _ = with_family()
  tab = open_blank_tab()
  tab.set_time_zone("Asia/Tokyo")
  tab.visit("/")
  expect account_of(tab, small_history)
    == ["There's nothing new to add.", "Skipping 14 repeated viewings."]
}

// The export was made five minutes into E3.
const made_during_e3 = """
  2025-03-01 20:00,Docks S1E1,TV,60
  2025-03-02 20:00,Docks S1E2,TV,60
  2025-03-03 20:00,Docks S1E3,TV,5
  """

test "a viewing that was still on in one export overlaps what the next export says it does" {
  tab = at_the_runs(made_during_e3)
  open_row(tab, 1)
  answer(tab, ["Ana"])
  _ = account_of(tab, "2025-03-03 20:00,Docks S1E3,TV,60\n2025-03-03 20:30,Docks S1E4,Phone,60")
  tab.click("Add 1 viewing")
  expect runs(tab) == [
    "Docks | S1 E1 to S1 E3 | TV | Evening | 3 | Ana",
    "Docks | S1 E4 | Phone | Evening | 1 | Ben (guess)",
  ]
}

test "a newer export that only gives a full length can be added, and the answers stand" {
  tab = at_the_runs(made_during_e3)
  open_row(tab, 1)
  answer(tab, ["Ana"])
  tab.click("Profiles")
  expect tab.texts(css(".next")) == ["Finish S1 E3"]
  expect account_of(tab, "2025-03-03 20:00,Docks S1E3,TV,60") == [
    "There's nothing new to add.",
    "Skipping 1 repeated viewing.",
    "Taking the full length of 1 saved viewing.",
  ]
  tab.click("Update 1 viewing")
  expect tab.is_visible("The history is up to date.")
  tab.reload()
  tab.click("Profiles")
  expect tab.texts(css(".next")) == ["S1 E4"]
  _ = account_of(tab, made_during_e3)
  expect tab.is_disabled("Add viewings")
}

test "a full length that renumbers the runs makes the queue forget what was put off" {
  later = "2025-03-09 20:00,Docks S1E3,TV,60\n2025-03-10 20:00,Big Film,TV,90"
  tab = at_the_queue(history: "{made_during_e3}\n{later}")
  expect card(tab).ends_with("4 viewings")
  tab.click("Ask me later")
  _ = account_of(tab, "2025-03-03 20:00,Docks S1E3,TV,60")
  tab.click("Update 1 viewing")
  tab.click("Queue")
  expect card(tab).starts_with("Docks") and card(tab).ends_with("3 viewings")
}

// Pastes back the download of the unassigned pile, which has everything until there's an answer.
fn account_of_download(history: Str) -> List<Text> {
  tab = with_family(names: [], history: history)
  account_of(tab, download(tab, "Unassigned"))
}

test "a download of episodes that have both names and numbers adds nothing" {
  expect account_of_download("2025-03-01 20:00,Docks: Season 1: Rain (Episode 1),TV,60")
    == ["There's nothing new to add.", "Skipping 1 repeated viewing."]
}

test "the page warns of just the days on which the full export doesn't match the short one" {
  tab = with_family(history: "Title,Date\nD: Season 1: Fog,3/14/25\nD: Season 1: Rain,3/13/25")
  full = """
    Start Time,Duration,Title,Supplemental Video Type,Device Type
    2025-03-15 20:00:00,00:50:00,D: Season 1: Hail (Episode 3),,TV
    2025-03-14 20:00:00,00:50:00,D: Season 1: Mist (Episode 2),,TV
    2025-03-13 20:00:00,00:50:00,D: Season 1: Rain (Episode 1),,TV
    """
  expect account_of(tab, full).has("1 viewing will gain a time.")
  expect tab.texts(css(".twice strong")) == ["1 viewing may be here already."]
}

table Form  | line: Str {
  day_only  | "2025-03-DAY,D: Season 1: Tale DAY"
  no_screen | "2025-03-DAY 20:00,D S1EDAY"
  plain     | "2025-03-DAY 20:00,D S1EDAY,TV"
  named     | "2025-03-DAY 20:00,D S1EDAY Tale,TV"
  to_second | "2025-03-DAY 20:00:30,D S1EDAY,TV"
}

fn Form.lines(self, days: [Int]) -> Text {
  days.map(day => @line.replace("DAY", "{day}")).join("\n")
}

test "in any two forms, a viewing that's pasted again is either skipped or warned of" {
  (first, second) = (each(Form.all), each(Form.all))
  tab = with_family(names: [], history: first.lines([11, 12]))
  account = account_of(tab, second.lines([12, 13]))

  // A download leaves out the name of a numbered episode.
  is_known = first == second or (first == :named and second == :plain)
  expect account.has("Skipping 1 repeated viewing.") == is_known
  expect tab.texts(css(".twice strong"))
    == if is_known { [] } else { ["1 viewing may be here already."] }
}

test "an export that carries on from partway through a day gets no warning" {
  tab = with_family(names: [], history: made_during_e3)
  _ = account_of(tab, "{made_during_e3}\n2025-03-03 21:00,Docks S1E4,TV,60")
  expect tab.is_visible("Add 1 viewing") and tab.count(css(".twice")) == 0
}

test "one paste may add, time, repeat, lengthen, leave out and warn, and each is counted" {
  saved = """
    2025-03-01, Docks S1E1
    2025-03-02 20:00, Docks S1E2, TV, 10
    2025-03-03, Heat
    2025-03-04 20:00, Dune, TV, 150
    """
  pasted = """
    2025-03-01 20:00, Docks S1E1, TV, 45
    2025-03-02 20:00, Docks S1E2, TV, 45
    2025-03-03 20:00, Heat 1995, TV, 170
    2025-03-04 20:00, Dune, TV, 150
    soon, Up
    """
  tab = at_the_runs(saved)
  tab.click("Tick all 4")
  answer(tab, ["Ana"])
  _ = account_of(tab, pasted)
  expect tab.texts(css(".account li, .bad-lines strong, .twice strong")) == [
    "1 viewing on 1 screen, Mar 3, 2025.",
    "1 viewing will gain a time.",
    "Skipping 2 repeated viewings.",
    "Taking the full length of 1 saved viewing.",
    "1 line will be left out.",
    "1 viewing may be here already.",
  ]
  tab.click("Add 1 viewing")
  expect runs(tab) == [
    "Docks | S1 E1 to S1 E2 | TV | Evening | 2 | Ana",
    "Heat | Film | Unknown screen | Unknown | 1 | Ana",
    "Heat 1995 | Film | TV | Evening | 1 | Ana (guess)",
    "Dune | Film | TV | Evening | 1 | Ana",
  ]
}
