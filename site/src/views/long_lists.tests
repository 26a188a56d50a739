// Hundreds of runs in one reply, on a desk and on a phone.
import test_tabs { BrowserTab, css, open_tab, role }
import time
import ./visit { receipt }

with test_tabs

fn with_300_films() -> BrowserTab {
  films =
    List.filled_by(300, i => "{time.Date.from_day_number(20_000 + i)} 20:00, Film {i + 1}, TV, 120")
  tab = open_tab("/")
  tab.paste("Paste your viewing history", films.join("\n"))
  tab.click(css("form button.primary"))
  for name in ["Ana", "Ben"] {
    tab.type("Name", name)
    tab.click("Add person")
  }

  tab.click("Go to the questions")
  tab
}

fn tally(tab: BrowserTab) -> List<Text> { tab.texts(css(".tally li")) }

fn is_in_reach(tab: BrowserTab, button: Str, height: Int) -> Bool {
  box = tab.bounding_box(button)
  box.y >= 0.0 and box.y + box.height <= F64(height)
}

test "300 films are one reply from a card, whose buttons stay in reach" {
  set_time_limit(120s)
  (width, height) = each((1280, 720), (360, 740))
  tab = with_300_films()
  tab.resize(width, height)
  tab.press("a")
  expect is_in_reach(tab, "Nobody remembers", height)
    and not tab.overflows_horizontally(css("html"))
  tab.scroll_by(css(".related .rows"), 0, 100_000)
  expect tab.texts(css(".related label:has(:checked) strong")).last() == "Film 300"
  tab.click(role(:checkbox, "Ana"))
  tab.click("Ana watched this")
  expect tally(tab)[0] == "300 answered" and tab.is_visible("That's a wrap.")
  tab.click("Undo")
  expect tally(tab)[0] == "0 answered"
}

test "300 films are one reply under Runs, whose buttons stay in reach" {
  set_time_limit(120s)
  (width, height) = each((1280, 720), (360, 740))
  tab = with_300_films()
  tab.resize(width, height)
  tab.click("Runs")
  tab.click("Tick all 300")
  expect is_in_reach(tab, "Nobody remembers", height)
    and not tab.overflows_horizontally(css("html"))
  tab.click("Nobody remembers")
  expect receipt(tab) == "Unassigned: 300 viewings settled, and none held back."
  tab.click("Queue")
  expect tab.is_visible("That's a wrap.")
  tab.click("Undo")
  expect tab.is_visible("299 more runs to ask about")
}
