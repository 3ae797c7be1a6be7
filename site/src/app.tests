import test_tabs { css, open_tab }

test "the mayor stands in the street with two pupils" with test_tabs {
  expect open_tab("/").count(css(".stage .pupil")) == 2
}
