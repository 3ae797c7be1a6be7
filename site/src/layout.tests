// Measures where things are, in windows of many sizes.
import test_tabs { BrowserTab, css }
import ./player { open_still_parade, skip_to }
import ./rules/bookmark { Bookmark }

with test_tabs

fn after(picks: Size) -> Bookmark {
  Bookmark { seed: 5, picks: List.filled(picks, 0), has_moved_on: true }
}

// Whether a part of the dialog is cut off by neither the dialog's edges nor the window's.
fn is_in_view(tab: BrowserTab, part: Str, window_height: Int) -> Bool {
  (box, dialog) = (tab.bounding_box(css("dialog {part}")), tab.bounding_box(css("dialog")))
  box.y >= max(dialog.y, 0.0)
    and box.y + box.height <= min(dialog.y + dialog.height, F64(window_height))
}

test "on a sideways phone, a pause's replay opens with its words in view" {
  tab = open_still_parade(667, 375)
  skip_to(tab, after(24))
  tab.click("Replay 3")
  expect is_in_view(tab, "h2", 375) and is_in_view(tab, ".explanation", 375)
  tab.press("escape")
  expect tab.count(css("dialog")) == 0
}
