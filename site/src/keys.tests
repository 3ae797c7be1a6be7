// Tries the keys wherever the focus can be, since each step of the game moves it.
import test_tabs { BrowserTab, css }
import ./player { open_still_parade, skip_to }
import ./rules/bookmark { Bookmark }

with test_tabs

fn after(picks: Size, has_moved_on: Bool) -> Bookmark {
  Bookmark { seed: 1, picks: List.filled(picks, 2), has_moved_on }
}

// Presses a key, which repeats this many times before it's let go, and returns what then shows.
fn screen_after(tab: BrowserTab, place: Bookmark, control: Str, key: Str, repeats: Int) -> Text {
  skip_to(tab, place)
  tab.focus(control)
  tab.key_down(key)
  for _ in 0..repeats { tab.key_repeat(key) }
  tab.key_up(key)
  tab.screen()
}

test "holding a key does just what one press of it does, at every step of the game" {
  set_time_limit(120s)
  (place, control) = each(
    (after(0, false), "Start the parade"),
    (after(0, true), css(".spectator", text: "2")),
    (after(1, false), "March on"),
    (after(1, false), css("input")),
    (after(1, false), "Start over"),
    (after(23, true), css(".spectator", text: "2")),
    (after(24, false), "See your chart"),
    (after(24, true), "Another parade"),
  )

  tab = open_still_parade(1280, 800)
  for key in ["enter", "space", "3"] {
    expect screen_after(tab, place, control, key, 3) == screen_after(tab, place, control, key, 0)
  }
}

test "at a replay, Enter marches on, whatever part of the page was last clicked" {
  set_time_limit(120s)
  tab = open_still_parade(1280, 800)
  parts = ["input", ".spectator.picked", ".spectator:last-child", ".stage", ".overhead", "h1", "h2"]
  for round, part in parts {
    tab.press("2")
    tab.click(css(part))
    tab.press("enter")
    expect tab.has_text(css(".progress"), "Pause {round + 2} of 24")
    expect tab.is_visible("Who is he watching?")
  }
}

test "at a replay, Enter on another button presses only that button" {
  tab = open_still_parade(1280, 800)
  tab.press("2")
  for button in ["Band", "Start over", "Keep going"] { tab.press_in(button, "enter") }
  expect tab.attribute("Band", "aria-pressed") == "true" and tab.is_visible("March on")
}
