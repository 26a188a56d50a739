import test_tabs { css, open_tab, role, wait }
import ./views/histories { small_history }
import ./views/visit {
  add_history, answer, at_the_profiles, at_the_queue, card, open_profile, paste, tick_row,
  with_family,
}

with test_tabs

test "the made-up family is kept after a reload, and gives way to a history of one's own" {
  tab = open_tab("/")
  tab.click("Try it with a made-up family")
  tab.reload()
  expect tab.texts(css(".tally li")) == ["0 answered", "0 guessed", "1,505 unassigned"]
  answer(tab, ["Maya"])
  tab.click("Leave them, and paste your own")
  paste(tab, small_history)
  expect tab.is_visible("Who's in the family?") and tab.count(css(".people li")) == 0
  expect tab.is_disabled("Undo")
}

test "answers stay with their viewings when older ones are added" {
  tab = at_the_profiles()
  add_history(tab, "2020-01-01 09:00, Old Film, Projector, 90")
  tab.click("Runs")
  expect tab.texts(css(".shares"))[..3] == ["Ana", "Cy", "Ana and Ben"]
}

test "a newer history renumbers the runs, so the queue forgets what was put off" {
  tab = at_the_queue()
  tab.click("Ask me later")
  add_history(tab, "2020-01-01 09:00, Old Film, Projector, 90")
  tab.click("Queue")
  expect tab.texts(css(".upcoming strong")) == ["Roses", "Docks", "Old Film", "Roses", "Big Film"]
}

test "a guess that's looked at, put off, downloaded or left alone is never saved" {
  tab = at_the_profiles()
  saved = tab.stored(:local, "family")
  open_profile(tab, "Cy")
  tab.click("Download")
  for screen in ["Runs", "Family", "Queue"] { tab.click(screen) }
  for _ in 0..2 {
    tab.click("Ask me later")
    tab.press("l")
  }

  tab.click("Ask me later")
  expect tab.is_visible("Yes, it was Cy")
  for _ in 0..2 { tab.click(role(:checkbox, "Cy")) }
  wait(1h)
  tab.reload()
  expect tab.texts(css(".tally li")) == ["12 answered", "1 guessed", "1 unassigned"]
  expect saved is not none and tab.stored(:local, "family") == saved
}

test "removing someone who has answers asks first, and reopens only what was theirs alone" {
  tab = at_the_profiles()
  tab.click("Family")
  tab.click("Remove Ana")
  tab.click("Remove")
  tab.click("Queue")
  expect tab.texts(css(".tally li"))[0] == "7 answered" and card(tab).ends_with("5 viewings")
}

test "two tabs take turns at the queue without losing an answer" {
  first = at_the_queue()
  second = open_tab("/")
  answer(first, ["Ana"])
  answer(second, ["Cy"])
  answer(first, ["Ben"])
  expect second.texts(css(".tally li")) == ["12 answered", "1 guessed", "1 unassigned"]
}

test "a tab that's in the middle of something survives another's erasing" {
  tab = at_the_profiles()
  tick_row(tab, 1)
  tab.click("Answer for 1 viewing")
  other = open_tab("/")
  other.click("Family")
  other.click("Erase everything")
  other.click("Erase")
  expect tab.is_visible("Try it with a made-up family")
}

test "if the saved history is damaged, the page says so, and old answers don't land on a new one" {
  tab = at_the_profiles()
  tab.store(:local, "history", "oops")
  tab.reload()
  expect tab.has_text(role(:alert), "can't be read")
  paste(tab, "2020-01-01 09:00, Old Film, TV, 90")
  expect tab.texts(css(".tally li")) == ["0 answered", "0 guessed", "1 unassigned"]
}

test "a history that can't be saved can still be sorted, and the page says so" {
  tab = open_tab("/")
  tab.set_storage_full(true)
  paste(tab, small_history)
  tab.type("Name", "Ana")
  tab.click("Add person")
  tab.click("Go to the questions")
  answer(tab, ["Ana"])
  expect tab.is_visible("Your changes couldn't be saved on this device.")
  expect tab.texts(css(".tally li"))[0] == "5 answered"
}

test "a history with only titles and days can be sorted too" {
  tab = at_the_queue(history: "Title,Date\nD: Season 1: Fog,1/14/25\nD: Season 1: Rain,1/2/25")
  expect card(tab).ends_with("S1 “Rain” to S1 “Fog” | Jan 2, 2025 to Jan 14, 2025 | 2 viewings")
  answer(tab, ["Ana"])
  tab.click("Profiles")
  expect tab.texts(css(".next")) == ["After S1 “Fog”"] and not tab.is_visible("Hours")
}

test "every screen fits a phone" {
  set_time_limit(120s)
  tab = with_family(names: ["Bartholomew-Maximilian the Younger"])
  tab.resize(360, 740)
  for screen in ["Queue", "Runs", "Profiles", "Family"] {
    tab.click(screen)
    expect not tab.overflows_horizontally(css("html"))
  }
}

test "nothing that's clicked at random breaks the page" {
  set_time_limit(120s)
  tab = at_the_profiles()
  tab.click(each("Queue", "Runs", "Profiles"))
  tab.run_random_steps(60)
}
