import test_tabs { css, open_blank_tab, open_tab, role }

with test_tabs

const box = "Paste your viewing history"

test "the account says what will be added, and what won't" {
  tab = open_tab("/")
  expect tab.is_disabled("Add viewings")
  tab.type(box, "2025-03-04 20:00,A,TV\n2025-03-04 20:00,A,TV\nsoon,B\n2025-01-02 08:00,C,Phone")
  expect tab.texts(css(".account li"))
    == ["2 viewings on 2 screens, Jan 2, 2025 to Mar 4, 2025.", "Skipping 1 repeated viewing."]
  expect tab.texts(css(".bad-lines p")) == ["Line 3 has no date that can be read: soon,B"]
  tab.click("Add 2 viewings")
  expect not tab.is_visible(box)
}

test "text that isn't a history can't be added" {
  tab = open_tab("/")
  tab.type(box, "Dear diary")
  expect tab.is_disabled("Add viewings") and tab.is_visible("1 line will be left out.")
}

test "all the bad lines are counted, and the first five are listed" {
  bad = ["A", "B", "C", "D", "E", "F", "G"].map(letter => "soon, Film {letter}")
  tab = open_tab("/")
  tab.type(box, "{bad.join("\n")}\n2025-03-01 20:00, Heat, TV, 170")
  expect tab.is_visible("7 lines will be left out.")
  expect tab.texts(css(".bad-lines p"))
    == List.filled_by(5, i => "Line {i + 1} has no date that can be read: {bad[i]}")
}

test "the family says what an unclear date means" {
  tab = open_tab("/")
  tab.type(box, "3/4/25 20:00,A,TV")
  expect tab.is_visible("1 viewing on 1 screen, Mar 4, 2025.")
  tab.type("What does 3/4 mean in these dates?", "3 April")
  expect tab.is_visible("1 viewing on 1 screen, Apr 3, 2025.")
}

test "Netflix's file is read in the device's time zone, one profile at a time" {
  set_time_limit(120s)
  tab = open_blank_tab()
  tab.set_time_zone("America/New_York")
  tab.visit("/")
  export = """
    Profile Name,Start Time,Duration,Title,Supplemental Video Type,Device Type
    Home,2025-03-05 01:15:00,00:42:10,A,,TV
    Home,2025-03-05 01:14:00,00:00:20,B,TRAILER,TV
    Gran,2025-06-01 15:00:00,01:30:00,C,,iPad
    """
  tab.add_file("ViewingActivity.csv", "text/csv", export.bytes)
  tab.drop_files(css(".drop-zone"), ["ViewingActivity.csv"])
  expect tab.texts(css(".account li")) == [
    "1 viewing on 1 screen, Mar 4, 2025.",
    "Skipping 1 trailer and 1 viewing on another profile.",
    "Times are moved from UTC to this device's time zone.",
  ]
  tab.type("Which profile do you share?", "Gran")
  expect tab.is_visible("1 viewing on 1 screen, Jun 1, 2025.")
}

test "a file that isn't text is refused, and what was pasted stays" {
  set_time_limit(120s)
  tab = open_tab("/")
  tab.type(box, "2025-03-04,A")
  tab.add_file("photo.csv", "text/csv", [0xff, 0xfe])
  tab.drop_files(css(".drop-zone"), ["photo.csv"])
  expect tab.is_visible(role(:alert)) and tab.value(box) == "2025-03-04,A"
}
