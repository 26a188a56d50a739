import test_tabs { BrowserTab, css, open_tab, role }
import ./histories { small_history }
import ./visit { paste, with_family }

with test_tabs

test "a name can't be blank or taken, whether it's added or changed" {
  tab = with_family(names: ["Ana", "Ben", " ana "])
  expect tab.texts(role(:alert)) == ["There's already someone called Ana."]
  tab.type("Rename Ben", " ")
  tab.press("enter")
  expect tab.texts(role(:alert)) == ["Give a name."] and tab.value("Rename Ben") == "Ben"
  tab.type("Rename Ben", "BEN")
  tab.press("enter")
  expect tab.count(css(".people li")) == 2 and tab.is_visible("Rename BEN")
}

test "the questions wait for at least one person, and Undo brings one back" {
  tab = with_family(names: ["Ana"])
  tab.click("Remove Ana")
  expect tab.is_disabled("Go to the questions")
  tab.click("Undo")
  expect not tab.is_disabled("Go to the questions")
  tab.click("Redo")
  expect tab.count(css(".people li")) == 0
}

test "Undo can't take back another tab's change" {
  tab = with_family()
  other = open_tab("/")
  other.click("Family")
  other.click("Remove Cy")
  expect tab.is_disabled("Undo") and tab.count(css(".people li")) == 2
}

test "a newer history adds only what's new" {
  set_time_limit(120s)
  tab = with_family()
  expect tab.texts(css(".summary")) == ["14 viewings in 5 runs, Mar 1, 2025 to Mar 10, 2025."]
  tab.click("Add a newer history")
  paste(tab, "{small_history}\n2025-03-11 20:00, Docks S1E4, TV, 60")
  expect tab.texts(css(".summary")) == ["15 viewings in 5 runs, Mar 1, 2025 to Mar 11, 2025."]
}

test "erasing asks first, and leaves nothing behind" {
  set_time_limit(120s)
  tab = with_family()
  tab.click("Erase everything")
  tab.click("Cancel")
  expect tab.is_visible("Rename Ana")
  tab.click("Erase everything")
  tab.click("Erase")
  tab.reload()
  paste(tab, small_history)
  expect tab.count(css(".people li")) == 0
}

fn erase_everything(tab: BrowserTab) {
  tab.click("Family")
  tab.click("Erase everything")
  tab.click("Erase")
}

test "erasing takes the copy of a history that was once damaged" {
  set_time_limit(120s)
  tab = with_family()
  tab.store(:local, "history", "{tab.stored(:local, "history") else ""}oops")
  tab.reload()
  paste(tab, small_history)
  erase_everything(tab)
  expect tab.stored(:local, "history.unread") is none
}

test "whatever had been saved, no title or name is stored anywhere after erasing" {
  set_time_limit(120s)
  tab = with_family()
  slot = each("history", "family")
  saved = tab.stored(:local, slot) else panic("nothing was saved")

  // It's as it was, or cut short, or has a field from a later version.
  tab.store(:local, slot, each(saved, saved[..saved.size - 1] + "", `{"later":1,` + saved[1..]))
  tab.store(:local, "other site", "kept")
  tab.reload()
  if tab.is_visible("Try it with a made-up family") { paste(tab, small_history) }
  erase_everything(tab)
  stored = tab.stored_keys(:local).map(key => tab.stored(:local, key) else "").join(" ")
  expect not stored.contains("Docks") and not stored.contains("Ana") and stored.contains("kept")
  expect not tab.is_visible(role(:alert))
}
