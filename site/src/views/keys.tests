import test_tabs { css }
import ./visit { at_the_queue, card }

with test_tabs

test "the whole queue can be answered from the keyboard" {
  tab = at_the_queue()
  for key in ["1", "2", "2", "enter"] { tab.press(key) }
  expect tab.has_text(css(".receipt"), "Ana: 5 viewings settled.")
  for key in ["3", "y", "l", "g", "n"] { tab.press(key) }
  expect tab.texts(css(".tally li")) == ["10 answered", "0 guessed", "4 unassigned"]
  tab.press("ctrl+z")
  expect card(tab).starts_with("Roses | Phone")
  tab.press("y")
  expect tab.has_text(css(".receipt"), "Cy: 1 viewing settled.")
}

test "the queue's keys do nothing on another screen, or behind the help" {
  tab = at_the_queue()
  tab.press("?")
  expect tab.is_visible("Tick Cy")
  tab.press("g")
  tab.click("Close")
  tab.click("Runs")
  tab.press("g")
  tab.click("Queue")
  expect tab.texts(css(".tally li"))[0] == "0 answered"
}

test "yes does nothing while there's neither a tick nor a guess" {
  tab = at_the_queue()
  tab.press("y")
  expect tab.texts(css(".tally li"))[0] == "0 answered"
}

test "a key that's held down answers only one question" {
  tab = at_the_queue()
  tab.key_down("g")
  tab.key_repeat("g")
  tab.key_up("g")
  expect tab.texts(css(".tally li"))[0] == "5 answered"
}
