import test_tabs { css, open_tab, role }
import ./visit { add_history, at_the_profiles, at_the_queue, open_profile, tick_row }

with test_tabs

test "a history has the latest first, and marks its guesses" {
  tab = at_the_profiles()
  open_profile(tab, "Cy")
  expect tab.texts(css("tbody .verdict")) == ["Cy (guess)", "Cy", "Cy", "Cy", "Cy"]
  expect tab.texts(css("tbody tr:first-child td"))[1..]
    == ["Roses", "S1 E5", "Mar 8, 2025, 8:00 AM", "Phone", "Cy (guess)", "Guess"]
}

test "a download has just that person's viewings" {
  tab = at_the_profiles()
  open_profile(tab, "Ben")
  tab.click("Download")
  expect tab.downloads().map(file => file.name) == ["Ben - viewing history.csv"]
  expect tab.downloads()[0].body.utf8_lossy().lines()[1..] == [
    "2025-03-03,20:00:00,Docks,1,1,TV,3600,Ana & Ben,Answered",
    "2025-03-05,20:00:00,Docks,1,2,TV,3600,Ana & Ben,Answered",
    "2025-03-09,20:00:00,Docks,1,3,TV,3600,Ana & Ben,Answered",
  ]
}

test "a wrong guess is corrected, and stays corrected" {
  tab = at_the_profiles()
  open_profile(tab, "Cy")
  tick_row(tab, 1)
  tab.click("Answer for 1 viewing")
  expect tab.is_disabled("Save") and not tab.is_visible("Ask again")
  tab.click(role(:checkbox, "Ben"))
  tab.click("Save")
  expect tab.texts(css(".piles .count")) == ["8", "4", "4", "0", "1"]
  expect not tab.is_visible("Answer for 1 viewing")
}

test "a correction can say that it was a guest, or that nobody remembers" {
  (button, counts): (Str, List<Text>) =
    each(("A guest", ["8", "3", "4", "1", "1"]), ("Nobody remembers", ["8", "3", "4", "0", "2"]))
  tab = at_the_profiles()
  open_profile(tab, "Cy")
  tick_row(tab, 1)
  tab.click("Answer for 1 viewing")
  tab.click(button)
  expect tab.texts(css(".piles .count")) == counts
}

test "an answer that's taken back leaves a guess, and Cancel changes nothing" {
  tab = at_the_profiles()
  open_profile(tab, "Cy")
  tick_row(tab, 4)
  tab.click("Answer for 1 viewing")
  tab.click(role(:checkbox, "Ana"))
  expect tab.texts(role(:alert)) == ["That puts Ana at two screens at once for 1 viewing."]
  tab.click("Cancel")
  tab.click("Answer for 1 viewing")
  expect not tab.is_checked(role(:checkbox, "Ana"))
  tab.click("Ask again")
  expect tab.texts(css("tbody .verdict")) == ["Cy (guess)", "Cy", "Cy", "Cy (guess)", "Cy"]
}

test "a correction is dropped if another tab adds viewings, since its rows have moved" {
  tab = at_the_profiles()
  tick_row(tab, 1)
  tab.click("Answer for 1 viewing")
  other = open_tab("/")
  add_history(other, "2020-01-01 20:00, Old Film, TV, 90")
  expect not tab.is_visible("Save") and not tab.is_visible("Answer for 1 viewing")
}

test "one answer for two viewings that were on at once gets the warning too" {
  tab = at_the_queue()
  tab.click("Profiles")
  open_profile(tab, "Unassigned")
  tab.click(css("thead input"))
  tab.click("Answer for 14 viewings")
  tab.click(role(:checkbox, "Ben"))
  expect tab.texts(role(:alert)) == ["That puts Ben at two screens at once for 2 viewings."]
}
