import test_tabs { css, open_tab }

test "the made-up family's history is there after a reload" with test_tabs {
  tab = open_tab("/")
  tab.click("Try it with a made-up family")
  tab.reload()
  tab.click("Family")
  expect tab.has_text(css(".summary"), "1,505 viewings")
}
