// Which results are remembered, while there's room for them.
import test_tabs { css }
import ../helpers/player { finish, open_still_tab, play_to }
import ../helpers/readings { names, row_a, row_b, row_c, row_d, row_flawless, rows }
import ../rules/samples { a, b, c, d, flawless }

with test_tabs

test "the record lists each parade once, with the latest first" {
  set_time_limit(120s)
  tab = open_still_tab()
  play_to(tab, a, 24)

  // Neither a second pick at the last replay, nor a reload of the result, adds it again.
  tab.press("2")
  tab.click("See your chart")
  tab.reload()
  expect tab.texts(css(".figure strong")) == ["15%"]
  tab.click("Your record")
  expect rows(tab) == [row_a]
  for score in [b, c] { finish(tab, score) }
  tab.click("Your record")
  expect rows(tab) == [row_c, row_b, row_a]
}

// A browser's "Duplicate tab" copies the bookmark.
test "a parade that's finished in a tab and in its duplicate is listed once" {
  set_time_limit(120s)
  (tab, duplicate) = (open_still_tab(), open_still_tab())
  finish(tab, a)
  finish(duplicate, a)
  finish(tab, b)
  tab.click("Your record")
  expect rows(tab) == [row_b, row_a]
}

test "the seventh result pushes out the first, and no other" {
  set_time_limit(120s)
  tab = open_still_tab()
  for score in [flawless(1), a, b, flawless(2), c, d, flawless(3)] { finish(tab, score) }
  tab.click("Your record")
  expect rows(tab) == [row_flawless, row_d, row_c, row_flawless, row_b, row_a]
}

test "a parade counts from its 24th pick, even if you start over at that replay" {
  set_time_limit(120s)
  picks = each(23, 24)
  tab = open_still_tab()
  play_to(tab, a, picks)
  for button in ["Start over", "Leave this parade"] { tab.click(button) }
  expect tab.is_visible("Start the parade") and tab.is_visible("Your record") == (picks == 24)
  if picks == 24 {
    tab.click("Your record")
    expect names(tab) == ["Parade 1"] and rows(tab) == [row_a]
  }
}

test "a finished parade is saved under one key that the tabs share, in just this form" {
  tab = open_still_tab()
  finish(tab, a)
  expect tab.stored_keys(:local) == ["scores"]
  expect tab.stored(:local, "scores")
    == `[{"seed":5,"percent":15,"picks":[0,3,4,1,3,2,2,3,2,0,1,5,1,2,5,4,8,5,7,8,5,6,1,0]}]`
}
