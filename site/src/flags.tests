// What each pick is called, wherever that's shown.
import test_tabs { BrowserTab, css }
import ./helpers/player { finish, open_still_tab, open_with, skip_into }
import ./rules/samples { a, c, played }

with test_tabs

const pulled = "Pulled with the nose"
const pushed = "Pushed against it"

test "after each pick, its flag's color and meaning are beside the outcome" {
  (round, number, name, meaning) = each(
    (0, "1", "away", "Pushed against it"),
    (1, "4", "exact", "Spot on"),
    (4, "4", "toward", "Pulled with the nose"),
  )

  tab = open_still_tab()
  skip_into(tab, a, round)
  expect tab.count(css(".flag")) == 0
  tab.press(number)

  // Turning his head by hand doesn't change what the pick was.
  tab.type(css("input"), each("-25", "25"))
  expect tab.texts(css("h2 + .flag.flag-{name}")) == [meaning]
  expect tab.count(css(".flags .flag-{name}:nth-child({round + 1})")) == 1
}

// He watches spectator 2, at 16° left, and his nose points at 3.
test "a miss is pulled if it's on the nose's side of his gaze, however far it goes" {
  (number, name, meaning, rest) = each(
    ("3", "toward", pulled, ". Your pick went toward it, 8° right of his gaze."),
    ("7", "toward", pulled, ". Your pick went toward it, 40° right of his gaze."),
    ("1", "away", pushed, ". Your pick went away from it, 8° left of his gaze."),
    ("2", "exact", "Spot on", ", and it didn’t fool you."),
  )

  tab = open_still_tab()
  skip_into(tab, a, 10)
  tab.press(number)
  expect tab.texts(css(".news :is(.flag, p)")) == [meaning, "His nose pointed 10° left{rest}"]
  expect tab.count(css(".flag.flag-{name}, .flags .flag-{name}:nth-child(11)")) == 2
}

fn figures(tab: BrowserTab) -> List<Text> { tab.texts(css(".summary .eyebrow, .figure > *")) }

fn expect_key(tab: BrowserTab, toward: Int, exact: Int, away: Int) {
  expect tab.texts(css(".key-dot"))
    == ["{pulled}: {toward}", "Spot on: {exact}", "{pushed}: {away}"]

  expect ["toward", "exact", "away"].map(name => tab.count(css(".dot.flag-{name}")))
    == [toward, exact, away]
}

// The pause's row in the table, and its replay.
fn expect_pause(tab: BrowserTab, pause: Int, flag: Str, way: Str) {
  expect tab.texts(css("tbody tr:nth-child({pause}) > :last-child")) == [flag]
  tab.click("Replay {pause}")
  expect tab.has_text(css("dialog .explanation"), "Your pick went {way} it")
  tab.click("Close")
}

test "someone who always follows the nose is never said to have pushed against it" {
  set_time_limit(120s)
  tab = open_still_tab()
  finish(tab, played(5, "44521215 25326177 92188373"))
  expect figures(tab) == ["You found 3 of 24", "99%", "nose pull, give or take 7"]
  expect tab.is_visible("Led by the nose")
  expect_key(tab, 21, 3, 0)
  for pause in [11, 20, 24] { expect_pause(tab, pause, pulled, "toward") }
}

test "a remembered parade's picks are called by the same rule" {
  set_time_limit(120s)
  tab = open_with([c, a])
  for button in ["Your record", "Open Parade 2"] { tab.click(button) }
  expect figures(tab) == ["You found 10 of 24", "9%", "nose pull, give or take 15"]
  expect_key(tab, 8, 10, 6)
  expect_pause(tab, 3, pulled, "toward")
  for pause in [6, 13, 24] { expect_pause(tab, pause, pushed, "away from") }
  for button in ["Back", "Open Parade 1"] { tab.click(button) }
  expect_key(tab, 8, 13, 3)
}
