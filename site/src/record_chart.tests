// Reads the record's chart by its own axis.
import test_tabs { BrowserTab, css }
import ./helpers/player { numbers, open_with }
import ./rules/parade { Parade }
import ./rules/record { Record }
import ./rules/samples { a, b, c, flawless }
import ./rules/scores { Score }

with test_tabs

// The percentage at a height in the chart, which has to be within the axis.
fn percent_at(tab: BrowserTab, y: F64) -> Int {
  ticks = tab.texts(css(".y-tick")).filter_map(label => label.replace("%", "").to_float())
  heights =
    List.filled_by(ticks.size, i => numbers(tab, ".y-tick:nth-of-type({i + 1})", "transform")[1])

  scale = (ticks[1] - ticks[0]) / (heights[1] - heights[0])
  for i, tick in ticks {
    expect (ticks[0] + (heights[i] - heights[0]) * scale - tick).abs() < 0.01
  }

  expect heights[ticks.size - 1] <= y <= heights[0]
  (ticks[0] + (y - heights[0]) * scale).round().to_int_clamped()
}

// The bottom, the middle and the top of a parade's mark.
fn mark(tab: BrowserTab, number: Int) -> List<Int> {
  [("line", "y1"), ("circle", "cy"), ("line", "y2")].map(
    ((part, name)) => percent_at(tab, numbers(tab, "#parade-{number} {part}", name)[0])
  )
}

fn band(tab: BrowserTab) -> List<Int> {
  (top, middle) = (numbers(tab, ".band", "y")[0], numbers(tab, ".pull-line", "y1")[0])
  expect numbers(tab, ".pull-line", "y2") == [middle]
  [top + numbers(tab, ".band", "height")[0], middle, top].map(y => percent_at(tab, y))
}

test "the chart has each counted parade, oldest at the left, against zero and the band" {
  tab = open_with([c, Score { seed: 100, percent: 90 }, b, a])
  tab.click("Your record")
  expect tab.texts(css(".mark")) == ["1", "2", "4"]
  expect tab.texts(css("tbody tr > :first-child")) == [4, 3, 2, 1].map(n => "Parade {n}")
  across = [1, 2, 4].map(number => numbers(tab, "#parade-{number}", "transform")[0])
  expect across[0] < across[1] < across[2]
  expect [1, 2, 4].map(number => mark(tab, number)) == [[0, 15, 30], [-5, 11, 27], [-6, 9, 24]]
  expect band(tab) == [4, 12, 20] and tab.texts(css(".y-tick:has(.zero)")) == ["0%"]
}

test "a record with no miss has an axis too" {
  tab = open_with([flawless(1)])
  tab.click("Your record")
  expect mark(tab, 1) == [0, 0, 0] and band(tab) == [0, 0, 0]
}

fn reach_of(scores: [Score]) -> List<Int> {
  pull = Record(scores).combined() else panic("nothing counts")
  [-1, 0, 1].map(side => pull.percent() + side * pull.margin_percent())
}

test "six of the largest pulls, either way, stay on the chart" {
  set_time_limit(120s)
  contrary = each(0, 3, 6)
  scores = List.filled_by(6, seed => {
    picks = Parade(seed).pauses.map(pause => {
      if (pause.turn > 0) == (seed < contrary) { 0 } else { pause.level.crowd_size - 1 }
    })

    Score { seed, percent: 0, picks }
  })

  tab = open_with(scores)
  tab.click("Your record")
  for i, score in scores { expect mark(tab, 6 - i) == reach_of([score]) }
  expect band(tab) == reach_of(scores)
}
