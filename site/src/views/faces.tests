// Ticking the people who watched, wherever that's done.
import test_tabs { BrowserTab, css, role }
import ./visit { at_the_queue, download, open_profile, tick_row, with_family }

with test_tabs

const one_film = "2025-03-01 20:00, Heat, TV, 170"
const for_ana_and_cy = "2025-03-01,20:00:00,Heat,,,TV,10200,Ana & Cy,Answered"

fn click_out_of_order(tab: BrowserTab) {
  for name in ["Cy", "Ben", "Ana", "Ben"] { tab.click(role(:checkbox, name)) }
}

test "under Runs, a second click unticks someone, and the rest are saved in the family's order" {
  tab = with_family(history: one_film)
  tab.click("Runs")
  tick_row(tab, 1)
  click_out_of_order(tab)
  tab.click("Ana and Cy watched these")
  expect download(tab, "Ana").lines()[1..] == [for_ana_and_cy]
}

test "so it is in the dialog that corrects a history" {
  tab = with_family(history: one_film)
  tab.click("Profiles")
  open_profile(tab, "Unassigned")
  tick_row(tab, 1)
  tab.click("Answer for 1 viewing")
  click_out_of_order(tab)
  tab.click("Save")
  expect download(tab, "Ana").lines()[1..] == [for_ana_and_cy]
}

test "in a family of ten, nine have keys, and the last two share the first two's colors" {
  names: [Str] = ["Ana", "Ben", "Cy", "Di", "Ed", "Flo", "Gus", "Hal", "Ivy", "Jo"]
  tab = at_the_queue(names: names, history: one_film)
  tab.click(role(:checkbox, "Jo"))
  for key in ["9", "1"] { tab.press(key) }
  expect tab.is_visible("Ana, Ivy, and Jo watched this")
  expect tab.texts(css(".seat.shade-0 .name")) == ["Ana", "Ivy"]
  expect tab.texts(css(".seat.shade-1 .name")) == ["Ben", "Jo"]
}
