// What becomes of the record when what was saved of it is damaged.
import json
import test_tabs { BrowserTab }
import ../helpers/player { finish, finish_unsaved, open_still_tab, open_with }
import ../helpers/readings { over_a, row_a, row_c, rows, verdict }
import ../rules/samples { a, b, c }
import ../rules/scores { Score }

with test_tabs

const b_with_a_null = json.encode(b).replace("[0,3,", "[0,null,")

// A and then B are remembered, and this is what's left of B.
fn open_with_b_as(entry: Str) -> BrowserTab {
  tab = open_still_tab()
  tab.store(:local, "scores", "[{entry},{json.encode(a)}]")
  tab.reload()
  tab
}

const uncounted_b: List<Text> = ["11%, not counted"]

test "a result with unreadable picks keeps its place, and an unreadable entry goes by itself" {
  set_time_limit(120s)
  (entry, rows_of_b) = each(
    (b_with_a_null, uncounted_b),
    (`{"seed":6,"percent":11,"picks":"oops"}`, uncounted_b),
    (`{"seed":6,"percent":11,"picks":[0,3,oops`, uncounted_b),
    (`{"seed":6,"percent":11,"picks":[9223372036854775807,1e999]}`, uncounted_b),
    ("null", []),
    (`{"seed":6,"percent":"11"}`, []),
  )

  tab = open_with_b_as(entry)
  tab.click("Your record")
  expect rows(tab) == rows_of_b + [row_a]
  expect verdict(tab).starts_with("Over 1 parade, you found 13 of 24 |")
  finish(tab, c)
  tab.reload()
  tab.click("Your record")
  expect rows(tab) == [row_c] + rows_of_b + [row_a]
  expect verdict(tab)
    == "Over 2 parades, you found 23 of 48 | A gentle tug | 12% | nose pull, give or take 10"

  for button in ["Forget all", "Forget them"] { tab.click(button) }
  expect tab.stored_keys(:local).is_empty()
}

test "a damaged result can be forgotten, and so can the one beside it" {
  (name, left) = each(("Parade 2", row_a), ("Parade 1", uncounted_b[0]))
  tab = open_with_b_as(b_with_a_null)
  for button in ["Your record", "Forget {name}", "Forget it"] { tab.click(button) }
  tab.reload()
  tab.click("Your record")
  expect rows(tab) == [left]
}

test "Forget all removes every copy that was set aside, and nothing else" {
  tab = open_still_tab()
  tab.store(:local, "scores", "[oops")
  finish(tab, c)
  expect tab.stored(:local, "scores.unread") == "[oops"

  // Earlier versions of the page could also leave this one.
  tab.store(:local, "scores.replaced", json.encode([b, a]))
  tab.store(:local, "theme", "dark")
  for button in ["Your record", "Forget all", "Forget them"] { tab.click(button) }
  expect tab.stored_keys(:local) == ["theme"]
}

test "a result whose picks are damaged isn't counted, and a whole one goes by its picks" {
  tab = open_with([Score { ..b, picks: List.filled(24, 8) }, Score { ..a, percent: 99 }])
  tab.click("Your record")
  expect rows(tab) == ["11%, not counted", row_a] and verdict(tab) == over_a
}

test "a record that can't be read or saved doesn't stop the next parade from being shown" {
  tab = open_still_tab()
  tab.store(:local, "scores", "[oops")
  if each(false, true) { finish_unsaved(tab, a) } else { finish(tab, a) }
  tab.click("Your record")
  expect rows(tab) == [row_a]
}
