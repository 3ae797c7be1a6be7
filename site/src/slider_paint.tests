// site/slow/slider_paint.sh runs this, since it would take site/test/paint.sh over a minute.
import test_tabs { browser_only }
import ./helpers/pixels { Screenshots, paints_a_whole_pupil }
import ./helpers/player { after, open_still_parade, skip_to, slider }

with test_tabs
with Screenshots = process("../host/screenshots.mjs")

test "a whole pupil is painted at both ends of the slider, at every pause of a parade" {
  browser_only()
  set_time_limit(120s)
  (width, height) = each((1280, 800), (390, 700))
  key = each("home", "end")
  tab = open_still_parade(width, height)
  skip_to(tab, after(0))
  for _ in 0..24 {
    tab.press("1")
    tab.press_in(slider, key)
    expect paints_a_whole_pupil(tab, "{key}-{width}")
    tab.press("enter")
  }
}
