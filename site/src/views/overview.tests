import test_tabs { css }
import ./visit { answer, at_the_queue, open_run }

with test_tabs

test "the tally and the calendar follow the answers" {
  tab = at_the_queue()
  expect tab.texts(css(".tally li")) == ["0 answered", "0 guessed", "14 unassigned"]
  open_run(tab, "Big Film")
  tab.click("Nobody remembers")
  open_run(tab, "Roses Phone")
  answer(tab, ["Ben"])
  expect tab.texts(css(".tally li")) == ["1 answered", "4 guessed", "9 unassigned"]

  // The eighth of ten days, three hours after five in the morning, for half an hour.
  expect tab.attribute(css(".calendar .ink-answered.shade-1"), "d") == "M1500 250V291"
  expect tab.attribute(css(".calendar .ink-guessed.shade-1"), "d")
    == "M500 1166V1208M700 1263V1305M1100 1166V1208M1300 1166V1208"
  expect tab.attribute(css(".calendar .ink-set-aside"), "d") == "M1900 750V916"
}

test "the staircase lights up this run, and shows the rival below it" {
  tab = at_the_queue()
  expect tab.attribute(css(".staircase .ink-asked"), "d")
    == "M111 1053V1177M333 824V948M777 596V720M1444 367V491M1666 138V262"
  expect tab.attribute(css(".staircase .ink-open"), "d")
    == "M555 1738V1862M1000 1510V1634M1888 1281V1405"
}
