// What the page does with a paste that has viewings which are already saved.
import test_tabs { BrowserTab, css, open_blank_tab }
import ./visit { small_history, with_family }

with test_tabs

// Types it into the box for a newer history, and reads what the page says that it would do.
fn account_of(tab: BrowserTab, history: Str) -> List<Text> {
  tab.click("Family")
  tab.click("Add a newer history")
  tab.type("Paste your viewing history", history)
  tab.texts(css(".account li"))
}

test "a history that's pasted again in another time zone adds nothing" {
  set_time_limit(120s)
  _ = with_family()
  tab = open_blank_tab()
  tab.set_time_zone("Asia/Tokyo")
  tab.visit("/")
  expect account_of(tab, small_history)
    == ["There's nothing new to add.", "Skipping 14 repeated viewings."]
}
