// Tries the keys wherever the focus can be, since each step of the game moves it.
import test_tabs { BrowserTab, css }
import ./player { open_still_parade, skip_to }
import ./rules/bookmark { Bookmark }

with test_tabs

fn after(picks: Size, has_moved_on: Bool) -> Bookmark {
  Bookmark { seed: 1, picks: List.filled(picks, 2), has_moved_on }
}

// Presses a key, which repeats this many times before it's let go, and returns what then shows.
fn screen_after(tab: BrowserTab, place: Bookmark, control: Str, key: Str, repeats: Int) -> Text {
  skip_to(tab, place)
  tab.focus(control)
  tab.key_down(key)
  for _ in 0..repeats { tab.key_repeat(key) }
  tab.key_up(key)
  tab.screen()
}

test "holding a key does just what one press of it does, at every step of the game" {
  set_time_limit(120s)
  (place, control) = each(
    (after(0, false), "Start the parade"),
    (after(0, true), css(".spectator", text: "2")),
    (after(1, false), "March on"),
    (after(1, false), css("input")),
    (after(1, false), "Start over"),
    (after(23, true), css(".spectator", text: "2")),
    (after(24, false), "See your chart"),
    (after(24, true), "Another parade"),
  )

  tab = open_still_parade(1280, 800)
  for key in ["enter", "space", "3"] {
    expect screen_after(tab, place, control, key, 3) == screen_after(tab, place, control, key, 0)
  }
}
