import test_tabs { css, open_tab }

test "picking one of five spectators shows who was watched" with test_tabs {
  tab = open_tab("/")
  tab.click("Start the parade")
  expect tab.count(css(".spectator")) == 5 and tab.count(css(".watched")) == 0
  tab.click(css(".spectator", text: "2"))
  expect tab.texts(css(".picked")) == ["2"] and tab.count(css(".watched")) == 1
}
