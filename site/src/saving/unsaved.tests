// What becomes of a parade that's finished or forgotten while storage is full.
import test_tabs { BrowserTab, css }
import ../helpers/player {
  all_saved, finish, finish_unsaved, open_still_tab, open_with, play_another, skip_into,
}
import ../helpers/readings { names, row_a, row_b, row_c, rows, verdict }
import ../rules/samples { a, b, c }

with test_tabs

// A tab that has finished C while storage was full, after A and B. There's room again now.
fn open_with_c_unsaved() -> BrowserTab {
  tab = open_with([b, a])
  finish_unsaved(tab, c)
  tab.set_storage_full(false)
  tab
}

test "a parade that didn't fit says so, in its result and its row, and the others don't" {
  set_time_limit(120s)
  tab = open_with_c_unsaved()
  expect tab.is_visible("Not saved")
  tab.click("Your record")
  expect names(tab) == ["Parade 3 Not saved", "Parade 2", "Parade 1"]
  tab.click("Open Parade 3")
  expect tab.is_visible("Not saved")
  for button in ["Back", "Open Parade 2"] { tab.click(button) }
  expect not tab.is_visible("Not saved")
}

test "a reload takes an unsaved parade out of the record, and still shows its result" {
  set_time_limit(120s)
  tab = open_with([b, a])
  skip_into(tab, c, 23)

  // There's room again in time to save the tab's place, which doesn't save the parade.
  tab.set_storage_full(true)
  tab.press("8")
  tab.set_storage_full(false)
  tab.click("See your chart")
  expect tab.is_visible("Not saved")
  expect tab.texts(css(".so-far")) == ["Your record, over 3 parades: 12%, give or take 8"]
  tab.reload()
  expect tab.is_visible("You found 10 of 24") and not tab.is_visible("Not saved")
  expect tab.texts(css(".so-far")) == ["Your record, over 2 parades: 13%, give or take 10"]
  tab.click("Your record")
  expect rows(tab) == [row_b, row_a]
}

test "after another tab's Forget all, a tab lists just its unsaved parade, and then saves it" {
  set_time_limit(120s)
  (tab, second) = (open_with_c_unsaved(), open_still_tab())
  for button in ["Your record", "Forget all", "Forget them"] { second.click(button) }
  tab.click("Your record")
  expect rows(tab) == [row_c] and names(tab) == ["Parade 1 Not saved"]
  tab.click("Back")
  new_row = play_another(tab, () => 1)
  expect new_row.contains(" | 0%, give or take 0 | ") and not tab.is_visible("Not saved")
  tab.click("Your record")
  for _ in 0..2 {
    for one in [tab, second] {
      expect rows(one) == [new_row, row_c] and names(one) == ["Parade 2", "Parade 1"]
      one.reload()
      one.click("Your record")
    }
  }
}

test "after another tab forgets one parade, a tab with an unsaved one goes on saving" {
  set_time_limit(120s)
  (tab, second) = (open_with_c_unsaved(), open_still_tab())
  for button in ["Your record", "Forget Parade 1", "Forget it"] { second.click(button) }
  tab.click("Your record")
  expect rows(tab) == [row_c, row_b]
  expect verdict(tab).starts_with("Over 2 parades, you found 28 of 48 |")
  expect tab.texts(css(".figure > *")) == ["10%", "nose pull, give or take 10"]
  tab.click("Back")
  new_row = play_another(tab, () => 1)
  tab.reload()
  tab.click("Your record")
  expect rows(tab) == [new_row, row_c, row_b]
}

test "a parade that there's room for is saved, even if an earlier one still doesn't fit beside it" {
  set_time_limit(120s)
  tab = open_with_c_unsaved()

  // A test's two areas share 5 Mi characters. This leaves room for one result of 80 to 100.
  used = all_saved(tab).sum(text => text?.size else 0)
  tab.store(:local, "filler", "x".repeat((5 << 20) - used - 160))
  new_row = play_another(tab, () => 1)
  expect not tab.is_visible("Not saved")
  tab.click("Your record")
  expect rows(tab) == [row_c, new_row, row_b, row_a] and names(tab)[0] == "Parade 4 Not saved"
  tab.reload()
  tab.click("Your record")
  expect rows(tab) == [new_row, row_b, row_a]
}

test "an unsaved parade that a duplicate of its tab saves, and then forgets, doesn't come back" {
  set_time_limit(120s)
  (tab, duplicate) = (open_with_c_unsaved(), open_still_tab())
  is_playing = each(false, true)
  if is_playing {
    for button in ["Another parade", "Start the parade"] { tab.click(button) }
  }

  finish(duplicate, c)
  expect not tab.is_visible("Not saved")
  for button in ["Your record", "Forget Parade 3", "Forget it"] { duplicate.click(button) }
  if is_playing {
    for button in ["Start over", "Leave this parade"] { tab.click(button) }
  }

  tab.click("Your record")
  expect rows(tab) == [row_b, row_a]
  for button in ["Forget Parade 1", "Forget it"] { tab.click(button) }
  expect rows(tab) == [row_b] and rows(duplicate) == [row_b]
}

test "when storage refuses every save, only what's gone for good leaves the list" {
  set_time_limit(120s)
  tab = open_with([b, a])
  finish_unsaved(tab, c)
  for button in ["Your record", "Forget Parade 1", "Forget it"] { tab.click(button) }
  expect rows(tab) == [row_c, row_b, row_a] and tab.has_text(css(".toast"), "wasn’t forgotten")

  // C was never saved, and forgetting them all needs no room.
  if each(false, true) {
    for button in ["Forget Parade 3", "Forget it"] { tab.click(button) }
    expect rows(tab) == [row_b, row_a]
  }

  for button in ["Forget all", "Forget them"] { tab.press_in(button, "enter") }
  expect tab.is_visible("No parades yet")
  expect open_still_tab().texts(css(".panel button")) == ["Start the parade"]
}

test "a tab that couldn't save doesn't bring back what another tab has forgotten since" {
  set_time_limit(120s)
  (tab, second) = (open_with_c_unsaved(), open_still_tab())
  for button in ["Your record", "Forget Parade 1", "Forget it"] { second.click(button) }
  for button in ["Your record", "Forget Parade 2", "Forget it"] { tab.click(button) }
  second.reload()
  second.click("Your record")
  expect rows(second) == [row_b]
}

test "once forgetting a parade has made room, the one that didn't fit is saved" {
  set_time_limit(120s)
  tab = open_with_c_unsaved()
  for button in ["Your record", "Forget Parade 1", "Forget it"] { tab.click(button) }
  second = open_still_tab()
  second.click("Your record")
  expect rows(tab) == [row_c, row_b] and rows(second) == [row_c, row_b]
}
