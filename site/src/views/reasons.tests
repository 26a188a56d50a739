import test_tabs { BrowserTab, css, role }
import ./visit {
  answer, at_the_queue, at_the_runs, card, forecast, open_row, open_run, runs, says_two_people,
}

with test_tabs

test "the card says when two people were at different points" {
  tab = at_the_queue()
  expect tab.texts(css(".noticed")) == [
    "Two people were at different points. Around Mar 4, 2025 this run was at S1 E7, and someone else was at S1 E1.",
  ]
}

test "an answer rules its people out of what was on elsewhere, and of the rival run" {
  tab = at_the_queue()
  answer(tab, ["Ana"])
  expect card(tab).starts_with("Roses | Tablet")
  expect tab.texts(css(".noticed")) == ["Ana was at another screen during 1 of these."]
  open_run(tab, "Docks TV")
  expect tab.is_visible("Ana was at another point in this series.")
    and tab.count(css(".offer")) == 0
}

test "a guess gives its reasons" {
  tab = at_the_queue()
  open_run(tab, "Roses Tablet")
  answer(tab, ["Ben"])
  open_run(tab, "Roses Phone")
  expect tab.texts(css(".offer h3, .offer p")) == [
    "Strong guess: Ben",
    "Ben alone watched 4 of the 4 answered viewings in this chain of episodes.",
    "Ben alone watched 4 of the 4 answered viewings of Roses.",
  ]
}

test "an answer for only some viewings is followed by a question about the rest" {
  tab = at_the_queue()
  tab.click("See each viewing, or answer for only some")
  tab.click("Untick all")
  tab.click(role(:checkbox, "Ana"))
  expect tab.is_disabled("Ana watched this") and tab.is_disabled("A guest")
  tab.click(role(:checkbox, "S1 E6, Mar 2, 2025, 8:00 PM"))
  tab.click("Ana watched this")
  expect card(tab).starts_with("Docks") and card(tab).ends_with("4 viewings")
  expect tab.texts(css(".viewings .episode")) == ["S1 E5", "S1 E7", "S1 E8", "S2 E1"]
  expect tab.texts(css(".viewings .verdict")) == List.filled(4, "Ana (guess)")
}

// Ana is answered for Roses, and for a film that's on during Docks E3. Docks is on her usual
// screen.
fn with_one_overlap() -> BrowserTab {
  var lines: List<Text> = ["2025-04-03 20:10,Film,Phone,90"]
  for number in 1..=12 {
    lines.push("2025-04-{number.zero_pad(2)} 20:00,Docks S1E{number},TV,30")
  }

  for number in 1..=15 {
    lines.push("2025-03-{number.zero_pad(2)} 20:00,Roses S1E{number},TV,30")
  }

  tab = at_the_queue(history: lines.join("\n"))
  answer(tab, ["Ana"])
  open_run(tab, "Film")
  answer(tab, ["Ana"])
  tab
}

test "a guess from a habit alone isn't called strong" {
  expect with_one_overlap().texts(css(".offer h3, .offer p"))[..2]
    == ["Guess: Ana", "Ana alone watched 15 of the 15 answered viewings on TV in the evening."]
}

test "saying yes to a guess skips the viewing that it was held back for" {
  tab = with_one_overlap()
  expect tab.is_visible("Held back for 1 viewing, since nobody is guessed at two screens at once.")
  expect forecast(tab)
    == ["Ana: 11 viewings will be answered.", "“A guest” or “Nobody remembers” answers 12."]
  tab.click("Yes, it was Ana")
  expect card(tab) == "Docks | TV, in the evening | S1 E3 | Apr 3, 2025 | 1 viewing"
  expect not tab.is_visible("Yes, it was Ana")
}

test "an answer that needs two screens gets a warning, and is taken if they insist" {
  tab = with_one_overlap()
  tab.click(role(:checkbox, "Ana"))
  expect tab.has_text(role(:alert), "That puts Ana at two screens at once for 1 viewing.")
  tab.click("Ana watched this")
  expect tab.is_visible("That's a wrap.")
}

test "the viewings that need two screens can be left out" {
  tab = with_one_overlap()
  tab.click(role(:checkbox, "Ana"))
  tab.click("Leave those out")
  expect card(tab).ends_with("11 viewings") and not tab.is_visible("Leave those out")
}

// E3 is stopped after 30 of its 40 minutes, and played on the phone the next morning.
fn resumed_for(minutes: Int) -> BrowserTab {
  history = """
    2025-03-01 20:00, Docks S1E1, TV, 40
    2025-03-02 20:00, Docks S1E2, TV, 40
    2025-03-03 20:00, Docks S1E3, TV, 30
    2025-03-04 08:00, Docks S1E3, Phone, {minutes}
    2025-03-04 20:00, Docks S1E4, TV, 40
    2025-03-05 08:00, Docks S1E5, Phone, 40
    2025-03-05 20:00, Docks S1E6, TV, 40
    """
  at_the_runs(history)
}

test "finishing an episode on another screen is the same viewer carrying on" {
  tab = resumed_for(each(10, 29))
  expect says_two_people(tab) == [false, false]
  open_row(tab, 1)
  answer(tab, ["Ana"])
  expect tab.count(css(".noticed")) == 0
  expect runs(tab) == [
    "Docks | S1 E1 to S1 E6 | TV | Evening | 5 | Ana",
    "Docks | S1 E3 to S1 E5 | Phone | Morning | 2 | Ana (guess)",
  ]
}

test "plays that add up to one and a half episodes are two people's" {
  expect says_two_people(resumed_for(30)) == [true, true]
}

test "two people who take turns to play whole episodes are noticed" {
  lines = List.filled_by(
    6,
    i => "2025-03-0{i + 1} 20:00, Docks S1E{i / 2 + 1}, {if i % 2 == 0 { "TV" } else { "Phone" }}, 40",
  )
  tab = at_the_runs(lines.join("\n"))
  expect runs(tab) == [
    "Docks | S1 E1 to S1 E3 | TV | Evening | 3 | No answer yet",
    "Docks | S1 E1 to S1 E3 | Phone | Evening | 3 | No answer yet",
  ]
  expect says_two_people(tab) == [true, true]
}

test "with no lengths or screens, an episode that's played again days later is the same viewer's" {
  history = """
    Title,Date
    Docks: Season 1: D,3/24/25
    Docks: Season 1: C,3/23/25
    Docks: Season 1: C,3/19/25
    Docks: Season 1: B,3/18/25
    Docks: Season 1: B,3/14/25
    Docks: Season 1: A,3/13/25
    """
  tab = at_the_runs(history)
  expect runs(tab) == ["Docks | S1 “A” to S1 “D” | Unknown screen | Unknown | 6 | No answer yet"]
  expect says_two_people(tab) == [false]
}

test "one viewer isn't taken for two because only some episodes have numbers" {
  history = """
    Title,Date
    Docks: Season 1: Finale,3/16/25
    Docks: Season 1: Episode 3,3/15/25
    Docks: Season 1: Episode 2,3/14/25
    Docks: Season 1: Pilot,3/13/25
    """
  expect says_two_people(at_the_runs(history)) == [false]
}
