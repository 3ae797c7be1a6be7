// Tries the keys wherever the focus can be, since each step of the game moves it.
import test_tabs { BrowserTab, css, open_tab }
import ./helpers/player { after, open_still_parade, open_with, skip_to, wait_for_pause }
import ./rules/bookmark { Bookmark }
import ./rules/samples { a, b }

with test_tabs

test "the keyboard alone can play, and a number that nobody wears does nothing" {
  tab = open_tab("/")
  tab.set_frame_rate(2)
  tab.press("1")
  tab.press("enter")
  wait_for_pause(tab)
  tab.press("6")
  expect tab.count(css(".picked")) == 0
  tab.press("5")
  expect tab.texts(css(".spectator.picked")) == ["5"] and tab.is_focused("March on")
  tab.press("enter")
  wait_for_pause(tab)
  tab.press_in(css(".spectator", text: "2"), each("enter", "space"))
  expect tab.texts(css(".spectator.picked")) == ["2"] and tab.is_focused("March on")
}

test "holding Space on a spectator picks them, and stays for the replay" {
  tab = open_still_parade(1280, 800)
  tab.focus(css(".spectator", text: "2"))
  tab.key_down("space")
  tab.key_repeat("space")
  tab.key_up("space")
  expect tab.texts(css(".spectator.picked")) == ["2"] and tab.count(css(".sight-line")) == 2
}

// Presses a key, which repeats this many times before it's let go, and returns what then shows.
fn screen_after(tab: BrowserTab, place: Bookmark, control: Str, key: Str, repeats: Int) -> Text {
  skip_to(tab, place)
  tab.focus(control)
  tab.key_down(key)
  for _ in 0..repeats { tab.key_repeat(key) }
  tab.key_up(key)
  tab.screen()
}

test "holding a key does just what one press of it does, at every step of the game" {
  set_time_limit(120s)
  (place, control) = each(
    (after(0, has_moved_on: false), "Start the parade"),
    (after(0), css(".spectator", text: "2")),
    (after(1, has_moved_on: false), "March on"),
    (after(1, has_moved_on: false), css("input")),
    (after(1, has_moved_on: false), "Start over"),
    (after(23), css(".spectator", text: "2")),
    (after(24, has_moved_on: false), "See your chart"),
    (after(24), "Another parade"),
  )

  tab = open_still_parade(1280, 800)
  for key in ["enter", "space", "3"] {
    expect screen_after(tab, place, control, key, 3) == screen_after(tab, place, control, key, 0)
  }
}

test "at a replay, Enter marches on, whatever part of the page was last clicked" {
  set_time_limit(120s)
  tab = open_still_parade(1280, 800)
  parts = ["input", ".spectator.picked", ".spectator:last-child", ".stage", ".overhead", "h1", "h2"]
  for round, part in parts {
    tab.press("2")
    tab.click(css(part))
    tab.press("enter")
    expect tab.has_text(css(".progress"), "Pause {round + 2} of 24")
    expect tab.is_visible("Who is he watching?")
  }
}

test "at a replay, Enter on another button presses only that button" {
  tab = open_still_parade(1280, 800)
  tab.press("2")
  for button in ["Band", "Start over", "Keep going"] { tab.press_in(button, "enter") }
  expect tab.attribute("Band", "aria-pressed") == "true" and tab.is_visible("March on")
}

// Tabs on to a button, and holds Enter down on it.
fn go_to(tab: BrowserTab, button: Str) {
  for _ in 0..8 {
    if not tab.is_focused(button) { tab.press("tab") }
  }

  expect tab.is_focused(button)
  tab.key_down("enter")
  for _ in 0..3 { tab.key_repeat("enter") }
  tab.key_up("enter")
}

test "the keyboard alone can work the record, and doesn't start the game behind it" {
  set_time_limit(120s)
  tab = open_with([b, a])
  go_to(tab, "Your record")
  for key in ["1", "enter"] { tab.press(key) }
  expect tab.is_focused(css(".record h2"))
  go_to(tab, "Open Parade 1")
  expect tab.is_visible("You found 13 of 24")
  for button in ["Back", "Forget Parade 1", "Forget it"] { go_to(tab, button) }
  expect tab.is_visible("Over 1 parade, you found 18 of 24")
  expect tab.count(css(".parades:focus-within")) == 1
  for button in ["Forget all", "Forget them"] { go_to(tab, button) }
  expect tab.is_visible("No parades yet")
  for key in ["shift+tab", "space"] { tab.press(key) }
  expect tab.is_focused("Start the parade")
}
