import test_tabs { css }
import ./visit { ana_and_ben, answer, at_the_profiles, at_the_queue, card, open_profile }

with test_tabs

test "each pile has its count, and a shared viewing counts for both people" {
  tab = at_the_profiles()
  expect tab.texts(css(".piles .name")) == ["Ana", "Ben", "Cy", "Guests", "Unassigned"]
  expect tab.texts(css(".piles .count")) == ["8", "3", "5", "0", "1"]
  expect tab.texts(css(".figures dt")) == ["Answered", "Guessed", "With others", "Hours"]
  expect tab.texts(css(".figures dd")) == ["8", "0", "3", "8"]
  open_profile(tab, "Cy")
  expect tab.texts(css(".figures dd")) == ["4", "1", "0", "3"]
  expect tab.attribute(css(".calendar .ink-guessed"), "d") == "M1500 250V291"
  expect tab.attribute(css(".calendar .ink-answered"), "d")
    == "M500 1166V1208M700 1263V1305M1100 1166V1208M1300 1166V1208"
  open_profile(tab, "Unassigned")
  expect tab.texts(css(".figures dd")) == ["1", "0", "2"]
}

test "the hours are rounded to the nearest, and a half goes up" {
  (minutes, hours) = each((89, "1"), (90, "2"))
  tab = at_the_queue(names: ana_and_ben, history: "2025-03-01 20:00, Heat, TV, {minutes}")
  answer(tab, ["Ana"])
  tab.click("Profiles")
  expect tab.texts(css(".figures dd")) == ["1", "0", "0", hours]
}

test "two people have their own next episodes of one series" {
  tab = at_the_profiles()
  expect tab.texts(css(".bookmark h4, .next, .bookmark small")) == [
    "Docks",
    "S2 E2",
    "If there is one. Nobody's got further.",
    "Seen 8 of the family's 8 episodes",
  ]
  open_profile(tab, "Ben")
  expect tab.texts(css(".bookmark h4, .next, .bookmark small"))
    == ["Docks", "S1 E4", "Seen 3 of the family's 8 episodes"]
}

test "a next episode that rests on a guess says so" {
  tab = at_the_profiles()
  open_profile(tab, "Cy")
  expect tab.texts(css(".next, .bookmark small")) == [
    "S1 E6 Guess",
    "If there is one. Nobody's got further.",
    "By answers alone: S1 E5.",
    "Seen 5 of the family's 5 episodes, 1 guessed",
  ]
  expect (tab.attribute(css(".bar :not(.faint)"), "style") else "").contains("80%")
  expect (tab.attribute(css(".bar .faint"), "style") else "").contains("20%")
}

test "before any answer, everything is unassigned" {
  tab = at_the_queue()
  tab.click("Profiles")
  expect tab.texts(css(".piles .count")) == ["0", "0", "0", "0", "14"]
  expect tab.is_visible("No series yet. They'll appear as the queue is answered.")
}

// Ana's card, after she has watched these episodes of Docks, a day apart.
fn card_after(codes: [Str]) -> List<Text> {
  rows = List.filled_by(codes.size, i => "2025-03-{10 + i} 20:00,Docks {codes[i]},TV,60")
  tab = at_the_queue(history: rows.join("\n"))
  answer(tab, ["Ana"])
  tab.click("Profiles")
  tab.texts(css(".next, .bookmark small:not(.seen)"))
}

test "a season that nobody has begun is next only if the page says that it assumed so" {
  expect card_after(["S1E2", "S2E1", "S2E2"])
    == ["S3 E1", "If S2 E2 ended its season, and there's another."]
}

test "a special doesn't say how long the first season is" {
  expect card_after(["S0E1", "S1E1"]) == ["S1 E2", "If there is one. Nobody's got further."]
}

// Ana's next episode, after a viewing a day of Docks' first season. She has the TV, and Ben the
// phone.
fn next_for_ana(viewings: [(Str, Str)]) -> List<Text> {
  rows = List.filled_by(viewings.size, i => {
    (title, screen) = viewings[i]
    "2025-03-{10 + i} 20:00,Docks: Season 1: {title},{screen},40"
  })

  tab = at_the_queue(history: rows.join("\n"))
  while not tab.is_visible("See the profiles") {
    answer(tab, [if card(tab).contains("TV") { "Ana" } else { "Ben" }])
  }

  tab.click("Profiles")
  tab.texts(css(".next"))
}

test "a special doesn't send Ana past episodes that she hasn't seen" {
  expect next_for_ana([
    ("Fog (Episode 1)", "TV"), ("Storm (Episode 3)", "Phone"), ("Special", "TV"),
  ]) == ["S1 E2"]
}

test "nor does it send her on to the family's next, past those that nobody has seen" {
  expect next_for_ana([
    ("Storm (Episode 3)", "TV"), ("Special", "TV"), ("Hail (Episode 7)", "Phone"),
  ]) == ["S1 E4"]
}
