// Each tab keeps its own place in its parade, and a reload comes back to it.
import test_tabs { BrowserTab, css, open_tab }
import ../helpers/player {
  face_in, march_on, open_parade, open_still_tab, pick, play_to, skip_into, skip_to, wait_for_pause,
  watched_number,
}
import ../helpers/readings { rows }
import ../rules/bookmark { Bookmark }
import ../rules/samples { a }

with test_tabs

test "a reload comes back to the same parade, and gives no second try" {
  tab = open_parade()
  pick(tab, watched_number(tab))
  march_on(tab)
  number = watched_number(tab)
  pick(tab, number % 5 + 1)
  before = tab.screen()
  tab.reload()
  tab.press("{number}")
  expect tab.screen() == before and tab.is_visible("Pause 2 of 24 · 1 right")
}

test "two tabs that play at once keep their own places, and share their results" {
  set_time_limit(120s)
  tabs = [open_parade(), open_parade()]
  for i, tab in tabs {
    skip_to(tab, Bookmark { seed: i + 1, picks: List.filled_by(22, round => round % 5) })
  }

  for _ in 0..2 {
    for tab in tabs { march_on(tab) }
    for tab in tabs { pick(tab, 1) }
    for tab in tabs { tab.reload() }
  }

  for tab in tabs { tab.click("See your chart") }
  pulls = tabs.map(tab => tab.texts(css(".figure strong"))[0])
  expect pulls[0] != pulls[1]
  for tab in tabs {
    tab.click("Your record")
    expect rows(tab).size == 2
    for i, pull in pulls.reversed() { expect rows(tab)[i].contains(" | {pull}, ") }
  }
}

test "the game can be played if its storage is damaged or full" {
  tab = open_tab("/")
  tab.set_frame_rate(2)
  tab.store(:session, "parade", "[oops")
  tab.set_storage_full(true)
  tab.reload()
  tab.click("Start the parade")
  wait_for_pause(tab)
  pick(tab, watched_number(tab))
  expect tab.is_visible("Pause 1 of 24 · 1 right")
}

test "a reload at a pause comes back to that pause, still waiting for the pick" {
  tab = open_parade()
  for round in 1..=3 {
    before = (tab.screen(), face_in(tab, ".stage"))
    tab.reload()
    expect (tab.screen(), face_in(tab, ".stage")) == before
    pick(tab, watched_number(tab))
    expect tab.is_visible("Pause {round} of 24 · {round} right")
    march_on(tab)
  }
}

test "a reload during a march goes to the pause that he was marching to" {
  tab = open_tab("/")
  for round, button in ["Start the parade", "March on"] {
    tab.click(button)
    expect not tab.is_visible("Who is he watching?")
    tab.reload()
    expect tab.is_visible("Who is he watching?")
    tab.press("{watched_number(tab)}")
    expect tab.is_visible("Pause {round + 1} of 24 · {round + 1} right")
  }
}

test "a reload keeps the last replay, and then the chart" {
  tab = open_tab("/")
  tab.set_frame_rate(2)
  skip_to(tab, Bookmark { seed: 1, picks: List.filled(23, 2) })
  march_on(tab)
  pick(tab, 1)
  tab.reload()
  tab.click("See your chart")
  before = tab.screen()
  tab.reload()
  expect tab.screen() == before and tab.count(css(".chart")) == 1
}

test "a tab's place is saved under one key of its own, in just this form" {
  tab = open_still_tab()
  play_to(tab, a, 1)
  expect tab.stored_keys(:session) == ["parade"]
  expect tab.stored(:session, "parade") == `{"seed":5,"picks":[0],"has_moved_on":false}`
  tab.click("March on")
  expect tab.stored(:session, "parade") == `{"seed":5,"picks":[0],"has_moved_on":true}`
}

fn band_button(tab: BrowserTab) -> List<Text> {
  ["aria-pressed", "data-tip"].filter_map(name => tab.attribute("Band", name))
}

test "a reload hushes the band, and keeps the place" {
  tab = open_still_tab()
  skip_into(tab, a, 3)
  tab.click("Band")
  expect band_button(tab) == ["true", "Hush the band"]
  tab.reload()
  expect band_button(tab) == ["false", "Strike up the band"]
  expect tab.is_visible("Pause 4 of 24 · 2 right")
}
