// Playing a parade: the picks, the marches, the band and starting over.
import test_tabs { css, open_tab, wait }
import ./helpers/player { march_on, middle, open_parade, pick, wait_for_pause, watched_number }

with test_tabs

test "the round in README.md goes as it says" {
  tab = open_tab("/")
  tab.set_frame_rate(2)
  tab.store(:session, "parade", `{"seed":5,"picks":[]}`)
  tab.reload()
  tab.click("Start the parade")
  wait_for_pause(tab)
  tab.press("1")
  expect tab.texts(css(".spectator.watched")) == ["2"]
  expect tab.texts(css(".news > *")) == [
    "It was the pirate.",
    "Pushed against it",
    "His nose pointed 10° right. Your pick went away from it, 12° left of his gaze.",
  ]
}

test "a right pick is cheered and counted" {
  tab = open_parade()
  expect tab.count(css(".spectator")) == 5 and tab.count(css(".watched")) == 0
  number = watched_number(tab)
  pick(tab, number)
  label = tab.attribute(css(".spectator.watched"), "aria-label") else ""
  name = label.strip_prefix("{number}, ") else panic("someone else was watched")
  expect tab.is_visible("Yes, {name}!") and tab.is_visible("Pause 1 of 24 · 1 right")
  expect tab.count(css(".flags .flag-exact")) == 1
}

test "a wrong pick shows who it was, and can't be changed" {
  tab = open_parade()
  number = watched_number(tab)
  wrong = number % 5 + 1
  pick(tab, wrong)
  tab.press("{number}")
  expect tab.texts(css(".spectator.picked")) == ["{wrong}"]
  expect tab.texts(css(".spectator.watched")) == ["{number}"]
  expect tab.has_text(css("h2"), "It was the ") and tab.is_visible("Pause 1 of 24 · 0 right")
  march_on(tab)
  expect tab.count(css(".picked")) == 0 and tab.is_visible("Pause 2 of 24 · 0 right")
}

test "he moves while he marches, takes no pick until he pauses, and then holds still" {
  tab = open_tab("/")
  tab.set_frame_rate(5)
  tab.click("Start the parade")
  setting_off = middle(tab, ".near-eye .pupil")
  wait(1s)
  expect middle(tab, ".near-eye .pupil") != setting_off
  tab.press("3")
  wait_for_pause(tab)
  expect tab.count(css(".picked")) == 0
  paused = middle(tab, ".near-eye .pupil")
  wait(1m)
  expect middle(tab, ".near-eye .pupil") == paused
}

test "someone who asks for less motion goes straight from pause to pause" {
  tab = open_tab("/")
  tab.set_reduced_motion(true)
  waiting = middle(tab, ".near-eye .pupil")
  wait(200ms)
  expect middle(tab, ".near-eye .pupil") == waiting
  tab.click("Start the parade")
  tab.press("1")
  tab.click("March on")
  expect tab.is_visible("Who is he watching?")
}

test "random clicks, keys and reloads break nothing" {
  set_time_limit(120s)
  open_parade().run_random_steps(80)
}

test "the band is off until it's asked for, and a round can be played with it on" {
  tab = open_parade()
  expect tab.attribute("Band", "aria-pressed") == "false"
  tab.click("Band")
  expect tab.attribute("Band", "aria-pressed") == "true"
  pick(tab, 1)
  march_on(tab)
}

test "after four pauses a new mayor is announced, and he's the one who arrives" {
  tab = open_parade()
  var announcements = List<List<Text>>()
  for _ in 0..4 {
    pick(tab, 1)
    tab.click("March on")
    announcements.push(tab.texts(css(".news > *")))
    wait_for_pause(tab)
  }

  (same, new) = (announcements[2], announcements[3])
  expect same[0] == "On he nods…" and same == announcements[0] and new[1] != same[1]
  name = new[0].strip_prefix("Here’s Mayor ") else panic("nobody was announced")
  expect tab.count(css(".stage .painted")) == 1
  expect tab.count(css(".stage .mayor-{name.lower_ascii()}")) == 1
}

test "starting over asks first, even in the middle of a march" {
  tab = open_parade()
  pick(tab, 1)
  tab.click("March on")
  tab.click("Start over")
  tab.click("Keep going")
  expect tab.count(css(".flags [class*=flag-]")) == 1
  tab.click("Start over")
  tab.click("Leave this parade")
  tab.reload()
  tab.click("Start the parade")
  wait_for_pause(tab)
  expect tab.is_visible("Pause 1 of 24 · 0 right")
}

test "a spectator can be picked on the plan too" {
  tab = open_parade()
  tab.click(css(".marker", text: "4"))
  tab.click(css(".marker", text: "2"))
  expect tab.texts(css(".spectator.picked")) == ["4"]
}
