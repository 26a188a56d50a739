import test_tabs { BrowserTab, css, open_tab, role }
import ./visit { ana_and_ben, answer, at_the_profiles, at_the_queue, card, open_row }

with test_tabs

const first_card =
  "Docks | TV, in the evening | S1 E5 to S2 E1 | Mar 1, 2025 to Mar 8, 2025 | 5 viewings"

test "the longest run is asked about first, and the rest wait in order of size" {
  tab = at_the_queue()
  expect card(tab) == first_card
  expect tab.is_disabled("Pick who watched")
  expect tab.texts(css(".upcoming strong")) == ["Roses", "Docks", "Roses", "Big Film"]
  expect tab.texts(css(".upcoming .number")) == ["4", "3", "1", "1"]
}

test "an answer settles its run, and a guess for the next can be confirmed" {
  tab = at_the_queue()
  tab.click(css(".upcoming button", text: "Roses Tablet, in the evening 4"))
  answer(tab, ["Cy", "Ben"])
  expect tab.texts(css(".receipt")) == ["Ben and Cy: 4 viewings settled. That let us guess 6 more."]

  // A run with no guess comes before a slightly longer one that has one.
  expect card(tab).contains("S1 E1 to S1 E3")
  tab.click("Ask me later")
  expect card(tab) == first_card
  expect not tab.is_checked(role(:checkbox, "Ben"))
  tab.click("Yes, it was Ana")
  expect tab.has_text(css(".receipt"), "Ana: 5 viewings settled.")
}

test "whoever is ticked is saved in place of the guess" {
  tab = at_the_profiles()
  tab.click("Queue")
  tab.click("Ask me later")
  expect tab.is_visible("Yes, it was Cy")
  answer(tab, ["Ben"])
  tab.click("Profiles")
  expect tab.texts(css(".piles .count")) == ["8", "4", "4", "0", "1"]
}

test "a double click answers only one question" {
  set_time_limit(120s)
  tab = at_the_queue()
  tab.double_click("A guest")
  expect tab.is_visible("3 more runs to ask about")
}

// Cards whose lists differ have their buttons in different places, and these have none.
test "a double click answers only one question when the next has its button in the same place" {
  set_time_limit(120s)
  tab = at_the_queue(history: "2025-03-01 20:00,Dune,TV\n2025-03-02 20:00,Heat,Phone")
  tab.double_click("A guest")
  expect card(tab).starts_with("Heat")
}

test "a question that's put off goes to the back, and its ticks are dropped" {
  tab = at_the_queue()
  tab.click(role(:checkbox, "Ana"))
  tab.click("Ask me later")
  expect tab.texts(css(".upcoming .number")) == ["3", "1", "1", "5"]
  expect tab.is_disabled("Pick who watched")
}

test "putting questions off comes round to every run, however many are out of sight" {
  films = List.filled_by(8, i => "Film {i}")
  tab = at_the_queue(history: films.map(film => "2025-03-01 20:00,{film},TV").join("\n"))
  expect tab.count(css(".upcoming li")) == 5
  for film in films + films {
    expect tab.texts(css(".question h2")) == [film]
    tab.click("Ask me later")
  }
}

test "a viewing that's left out of an answer stays in the queue, even once it has a guess" {
  tab = at_the_queue()
  tab.click("See each viewing, or answer for only some")
  tab.click(css(".viewings label:first-child input"))
  answer(tab, ["Ana"])
  tab.reload()
  for _ in 0..4 { tab.click("A guest") }
  expect card(tab) == "Docks | TV, in the evening | S1 E5 | Mar 1, 2025 | 1 viewing"
  expect tab.is_visible("Yes, it was Ana")
}

test "Undo brings the question back" {
  tab = at_the_queue()
  answer(tab, ["Ana"])
  tab.click("Undo")
  expect card(tab) == first_card and not tab.has_text(css("aside"), "settled")
}

test "the queue ends when every run has an answer, and stays so after a reload" {
  tab = at_the_queue()
  for _ in 0..4 { tab.click("Nobody remembers") }
  expect tab.is_disabled("Ask me later")
  tab.click("A guest")
  tab.reload()
  tab.click("See the profiles")
  expect tab.texts(css(".piles .count")) == ["0", "0", "0", "1", "13"]
}

test "a half-made answer doesn't carry over when another tab answers that question" {
  tab = at_the_queue()
  tab.click(role(:checkbox, "Ana"))
  open_tab("/").click("A guest")
  expect card(tab).starts_with("Roses") and tab.is_disabled("Pick who watched")
}

test "someone who's removed while they're ticked isn't in the answer" {
  tab = at_the_queue()
  for name in ["Ana", "Ben"] { tab.click(role(:checkbox, name)) }
  tab.click("Family")
  tab.click("Remove Ana")
  tab.click("Queue")
  expect tab.is_visible("Ben watched this")
}

test "a run's usual time is its middle one, even across midnight" {
  tab = at_the_queue(
    history: "2025-03-01 23:00,A S1E1,TV\n2025-03-03 00:30,A S1E2,TV\n2025-03-03 23:40,A S1E3,TV"
  )
  expect tab.has_text(css(".usual"), "11:40")
}

// Ana has the first run. For the next, Ben is ticked and the first viewing is left out.
fn half_answered() -> BrowserTab {
  tab = at_the_queue(names: ana_and_ben)
  answer(tab, ["Ana"])
  tab.click("See each viewing, or answer for only some")
  tab.click(css(".viewings label:first-child input"))
  tab.click(role(:checkbox, "Ben"))
  tab
}

const half_answered_card =
  "Docks | TV, in the evening | S1 E1 to S1 E3 | Mar 3, 2025 to Mar 9, 2025 | 2 viewings"

test "a half-made answer waits while a missing person is added" {
  tab = half_answered()
  expect card(tab) == half_answered_card
  tab.click("Family")
  tab.type("Name", "Cy")
  tab.click("Add person")
  tab.click("Go to the questions")
  expect card(tab) == half_answered_card and tab.is_visible("Ben watched this")
}

type Change = added | removed | answered | changed | taken_back

fn make(change: Change, tab: BrowserTab) {
  match change {
    :added => {
      tab.click("Family")
      tab.type("Name", "Cy")
      tab.click("Add person")
    }
    :removed => {
      tab.click("Family")
      tab.click("Remove Ana")
      tab.click("Remove")
    }
    :answered | :changed => {
      open_row(tab, if change == :changed { 1 } else { 4 })
      tab.click("A guest")
    }
    :taken_back => {
      tab.click("Profiles")
      tab.click(css("thead input"))
      tab.click(css("button.primary"))
      tab.click("Ask again")
    }
  }
}

test "however another tab changes the family, a half-made answer keeps its question" {
  tab = half_answered()
  make(each(Change.all), open_tab("/"))
  expect card(tab) == half_answered_card and tab.is_visible("Ben watched this")
}
