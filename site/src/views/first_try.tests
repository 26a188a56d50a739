// README.md's "A first try", step by step. Change the two together.
import test_tabs { open_tab, role }
import ./visit { card, up_next }

const history = """
  Date, Title, Screen, Minutes
  2025-03-01 20:00, Docks S1E5, TV, 45
  2025-03-02 20:00, Docks S1E6, TV, 45
  2025-03-03 08:00, Docks S1E1, Phone, 45
  2025-03-04 20:00, Docks S1E7, TV, 45
  2025-03-05 08:00, Docks S1E2, Phone, 45
  2025-03-06 13:00, Docks S1E3, Tablet, 45
  """

test "the first try runs as it's shown, even if it's copied with its indent" with test_tabs {
  indent = each("", "       ")
  tab = open_tab("/")
  tab.type("Paste your viewing history", history.lines().map(it => "{indent}{it}").join("\n"))
  tab.click("Add 6 viewings")
  for name in ["Ana", "Ben"] {
    tab.type("Name", name)
    tab.click("Add person")
  }

  tab.click("Go to the questions")
  expect card(tab).starts_with("Docks | TV, in the evening | S1 E5 to S1 E7 |")
  tab.click(role(:checkbox, "Ana"))
  tab.click("Ana watched this")
  expect card(tab).starts_with("Docks | Phone, in the morning | S1 E1 to S1 E2 |")
  tab.click(role(:checkbox, "Ben"))
  tab.click("Ben watched this")
  expect card(tab).starts_with("Docks | Tablet, in the afternoon | S1 E3 |")
  expect up_next(tab, "Ana")[..2] == ["Docks", "S1 E8"]
  expect up_next(tab, "Ben")[..2] == ["Docks", "S1 E4 Guess"]
}
