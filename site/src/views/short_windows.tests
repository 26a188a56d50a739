// The answer buttons stay at the bottom of the window, and mustn't cover the question.
import test_tabs { BrowserTab, css, open_tab, wait }
import ./visit { at_the_queue }

with test_tabs

fn with_sample(width: Int, height: Int) -> BrowserTab {
  tab = open_tab("/")
  tab.click("Try it with a made-up family")
  tab.resize(width, height)
  tab
}

// The buttons are all in the window, and what `selector` finds is in it above them.
fn is_in_view(tab: BrowserTab, selector: Str, height: Int) -> Bool {
  pad = tab.bounding_box(css(".pad"))
  (pad.y + pad.height).round() <= F64(height)
    and tab.bounding_boxes(css(selector)).all(box => box.y >= 0.0 and box.y + box.height <= pad.y)
}

const facts = ".question h2, .facts li"
const facts_and_fork = "{facts}, .noticed strong"

// The last two are the shortest windows that have the calendar.
table Frame  | width: Int | height: Int | shown: Str {
  laptop     | 1366       | 680         | facts_and_fork
  phone      | 375        | 700         | facts
  desk       | 1366       | 832         | facts_and_fork
  tall_phone | 375        | 832         | facts
}

test "each question with two people at different points is in view, with or without a guess" {
  set_time_limit(120s)
  window = each(Frame.all)
  tab = with_sample(window.width, window.height)
  var seen = Set<Int>()
  for turn in 0..20 {
    if tab.is_visible("Two people were at different points.") {
      expect is_in_view(tab, window.shown, window.height)
      _ = seen.add(tab.count(css(".offer")))
    }

    if turn < 10 {
      tab.press("l")
    } else {
      tab.press("1")
      tab.press("y")
    }
  }

  expect seen.size == 2
}

test "so is one that's picked from further down the page" {
  set_time_limit(120s)
  window = each(Frame.laptop, Frame.phone)
  tab = with_sample(window.width, window.height)
  if each(false, true) {
    tab.click(css(".upcoming li:last-child button"))
  } else {
    tab.click("Runs")
    row = tab.texts(css("tbody button")).find_last_where(it => it == "The Night Ferry")
      else panic("no such run")
    tab.click(css("tbody tr:nth-child({row + 1}) button"))
  }

  wait(1s)
  expect tab.is_visible("Two people were at different points.")
  expect is_in_view(tab, window.shown, window.height)
}

test "only a short window goes without the calendar, and it keeps the totals" {
  set_time_limit(120s)
  tab = at_the_queue()
  for window in Frame.all {
    tab.resize(window.width, window.height)
    expect tab.is_visible(css(".calendar")) == (window is :desk | :tall_phone)
    expect tab.is_visible(css(".tally"))
  }
}
