import test_tabs { css, open_tab }

test "each of the six heads is drawn with two pupils" with test_tabs {
  expect open_tab("/").count(css(".pupil")) == 12
}
