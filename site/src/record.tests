// What "Your record" shows, and opening a parade from it. saving/ has how it's kept.
import test_tabs { BrowserTab, css }
import ./helpers/player { all_saved, finish, open_still_tab, open_with, play_on, skip_into }
import ./helpers/readings {
  over_a, result_c, row_a, row_b, row_c, row_d, row_flawless, rows, verdict,
}
import ./rules/samples { a, b, c, d, flawless, old_results, played }

with test_tabs

const over_abc =
  "Over 3 parades, you found 41 of 72 | A gentle tug | 12% | nose pull, give or take 8"

test "a record begins with the first parade, and has that parade's own figures" {
  set_time_limit(120s)
  tab = open_still_tab()
  expect not tab.is_visible("Your record")
  skip_into(tab, a, 0)
  play_on(tab, a, 0)
  expect tab.count(css(".so-far")) == 0
  sentence = tab.texts(css(".meaning"))
  tab.click("Your record")
  expect verdict(tab) == over_a and tab.texts(css(".meaning")) == sentence and rows(tab) == [row_a]
}

test "three scattered parades add up to a gentle tug, and the seventh pushes out the first" {
  set_time_limit(120s)
  tab = open_still_tab()
  for score in [a, b, c] { finish(tab, score) }
  expect verdict(tab) == result_c
  expect tab.texts(css(".so-far")) == ["Your record, over 3 parades: 12%, give or take 8"]
  tab.click("Your record")
  expect verdict(tab) == over_abc and rows(tab) == [row_c, row_b, row_a]
  expect tab.is_visible("For every 10° that he turned his head, your pick slid 1.2° the same way.")

  // This pull is just 12.5%.
  finish(tab, d)
  tab.click("Your record")
  expect verdict(tab)
    == "Over 4 parades, you found 51 of 96 | A gentle tug | 13% | nose pull, give or take 6"

  for seed in 9..=11 { finish(tab, flawless(seed)) }
  tab.click("Your record")
  expect verdict(tab)
    == "Over 6 parades, you found 110 of 144 | A gentle tug | 6% | nose pull, give or take 4"

  expect rows(tab) == [row_flawless, row_flawless, row_flawless, row_d, row_c, row_b]
}

test "two scattered parades can add up to nose-proof, and a screen reader hears their chart" {
  tab = open_with([c, b])
  tab.click("Your record")
  expect rows(tab) == [row_c, row_b]
  expect verdict(tab)
    == "Over 2 parades, you found 28 of 48 | Nose-proof | 10% | nose pull, give or take 10"

  expect tab.name_of(css(".history svg"))
    == "Your pulls, oldest first: 11%, 9%. Together, 10%, give or take 10."
}

test "a different habit in each parade isn't blamed on the nose" {
  tab = open_with([played(6, "5".repeat(24)), played(5, "1".repeat(24))])
  tab.click("Your record")
  expect verdict(tab)
    == "Over 2 parades, you found 8 of 48 | Not the nose’s fault | 0% | nose pull, give or take 0"
}

test "results from before the record keep their places, and aren't counted" {
  tab = open_still_tab()
  tab.store(:local, "scores", old_results)
  tab.click("Your record")
  expect rows(tab) == ["22%, not counted", "9%, not counted"] and verdict(tab) == ""
  expect tab.count(css("button", text: "Open")) == 0 and tab.count(css(".history")) == 0
  finish(tab, a)
  expect tab.count(css(".so-far")) == 0
  tab.click("Your record")
  expect rows(tab) == [row_a, "22%, not counted", "9%, not counted"] and verdict(tab) == over_a
  expect tab.count(css("button", text: "Open")) == 1 and tab.texts(css(".history .mark")) == ["3"]
}

test "Back, or a reload, returns from the record to the welcome screen or the result" {
  tab = open_with([b, a])
  if each(false, true) { finish(tab, c) }
  before = tab.screen()
  tab.click("Your record")
  expect tab.screen() != before
  tab.click("Back")
  expect tab.screen() == before
  tab.click("Your record")
  tab.reload()
  expect tab.screen() == before
}

test "Open shows a parade's result again, and looking changes nothing that's saved" {
  set_time_limit(120s)
  tab = open_still_tab()
  finish(tab, a)
  own_result = (verdict(tab), tab.texts(css(".chart, .more")))
  for score in [b, c] { finish(tab, score) }
  before = all_saved(tab)
  tab.click("Your record")
  tab.click("Open Parade 1")
  expect (verdict(tab), tab.texts(css(".chart, .more"))) == own_result
  expect tab.is_visible("You found 13 of 24") and tab.texts(css(".summary button")) == ["Back"]
  expect tab.texts(css(".gallery li:first-child :is(h4, b)")) == ["Mayor Bumble", "3 of 4 found"]
  tab.click("Replay 1")
  expect tab.is_visible("Pause 1 of 24") and tab.is_disabled("Previous")
  tab.click("Its twin")
  expect tab.is_visible("Pause 4 of 24")
  tab.click("Next")
  expect tab.is_visible("Pause 5 of 24")
  tab.click("Close")

  tab.click("Back")
  tab.click("Open Parade 2")
  expect tab.is_visible("You found 18 of 24") and all_saved(tab) == before

  tab.reload()
  expect verdict(tab) == result_c and tab.is_visible("Another parade")
  tab.click("Your record")
  expect verdict(tab) == over_abc and rows(tab) == [row_c, row_b, row_a]
}

fn name_and_found(tab: BrowserTab) -> List<Text> { tab.texts(css(".summary :is(.name, .eyebrow)")) }

test "an opened parade shows its name from the list, and keeps it while it's open" {
  set_time_limit(120s)
  (tab, second) = (open_still_tab(), open_still_tab())
  for score in [a, b] { finish(tab, score) }
  expect name_and_found(tab) == ["You found 18 of 24"]
  for button in ["Your record", "Open Parade 1"] { tab.click(button) }
  expect name_and_found(tab) == ["Parade 1", "You found 13 of 24"]
  for button in ["Back", "Open Parade 2"] { tab.click(button) }
  expect name_and_found(tab) == ["Parade 2", "You found 18 of 24"]

  for button in ["Your record", "Forget Parade 1", "Forget it"] { second.click(button) }
  expect name_and_found(tab) == ["Parade 2", "You found 18 of 24"]
  for button in ["Back", "Open Parade 1"] { tab.click(button) }
  expect name_and_found(tab) == ["Parade 1", "You found 18 of 24"]
  for button in ["Back", "Back"] { tab.click(button) }
  expect name_and_found(tab) == ["You found 18 of 24"]
}
