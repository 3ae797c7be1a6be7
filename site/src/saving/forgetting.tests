// "Forget" and "Forget all", while there's room to save what's left.
import test_tabs { BrowserTab, css }
import ../helpers/player { all_saved, finish, open_still_tab, open_with, play_on, skip_into }
import ../helpers/readings { result_c, row_a, row_b, row_c, row_d, rows, verdict }
import ../rules/samples { a, b, c, d, old_results }
import ../rules/scores { Score }

with test_tabs

// A tab that shows C's result, after A and B.
fn open_after_c() -> BrowserTab {
  tab = open_with([b, a])
  finish(tab, c)
  tab
}

test "Forget asks first, removes one parade for good, and leaves its result showing" {
  set_time_limit(120s)
  tab = open_after_c()
  tab.click("Your record")
  before = (tab.screen(), all_saved(tab))
  tab.click("Forget Parade 3")
  tab.click("Keep it")
  expect (tab.screen(), all_saved(tab)) == before

  tab.click("Forget Parade 3")
  tab.click("Forget it")
  expect verdict(tab)
    == "Over 2 parades, you found 31 of 48 | A gentle tug | 13% | nose pull, give or take 10"

  tab.click("Back")
  expect verdict(tab) == result_c
  tab.reload()
  tab.click("Your record")
  expect rows(tab) == [row_b, row_a]
}

test "Forget says which parade it's asking about, and Escape keeps it" {
  tab = open_with([Score { seed: 100, percent: 22 }, b, a])
  tab.click("Your record")
  for (name, pull) in [("Parade 2", "11%, give or take 16"), ("Parade 3", "22%, not counted")] {
    tab.click("Forget {name}")
    expect tab.texts(css("dialog :is(h2, p)"))
      == ["Forget this parade?", "{name} ({pull}) will leave your record for good."]

    tab.press("escape")
    expect tab.count(css("dialog")) == 0 and rows(tab) == ["22%, not counted", row_b, row_a]
  }
}

test "Forget all asks first, and another tab keeps its place" {
  set_time_limit(120s)
  (tab, second) = (open_after_c(), open_still_tab())
  skip_into(second, d, 9)
  tab.click("Your record")
  tab.click("Forget all")
  tab.click("Keep them")
  expect rows(tab) == [row_c, row_b, row_a]
  tab.click("Forget all")
  tab.click("Forget them")
  expect tab.is_visible("No parades yet") and tab.texts(css(".record button")) == ["Back"]
  expect verdict(tab) == "" and second.has_text(css(".progress"), "Pause 10 of 24")

  play_on(second, d, 9)
  second.click("Your record")
  expect rows(tab) == [row_d] and rows(second) == [row_d]
}

test "an old result can be forgotten, and the record's button goes with the last one" {
  tab = open_still_tab()
  tab.store(:local, "scores", old_results)
  for button in ["Your record", "Forget Parade 2", "Forget it"] { tab.click(button) }
  expect rows(tab) == ["9%, not counted"]
  for button in ["Forget Parade 1", "Forget it", "Back"] { tab.click(button) }
  expect tab.texts(css(".panel button")) == ["Start the parade"]
}

test "Forget removes the parade that was asked about, even if another tab moves it meanwhile" {
  set_time_limit(120s)
  (tab, second) = (open_with([c, b, a]), open_still_tab())
  for button in ["Your record", "Forget Parade 2"] { tab.click(button) }
  finish(second, d)
  for button in ["Your record", "Forget Parade 1", "Forget it", "Open Parade 1"] {
    second.click(button)
  }

  tab.click("Forget it")
  expect rows(tab) == [row_d, row_c] and second.is_visible("You found 18 of 24")
  second.click("Back")
  expect rows(second) == [row_d, row_c]
}
