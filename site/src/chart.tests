// Reads the chart by its own axes, for players whose misses need very different amounts of room.
import test_tabs { BrowserTab, css, open_tab }
import ./helpers/player { corners, numbers, open_parade, play_parade, skip_to, slope_of }
import ./model/outline { Point }
import ./rules/bookmark { Bookmark }
import ./rules/parade { Parade }
import ./rules/pauses { Pause }

with test_tabs

type Habit = perfect | follows_the_nose | flees_the_nose | picks_the_first

fn gap(pause: Pause) -> Int { 48 / (pause.level.crowd_size - 1) }

fn Habit.pick(self, pause: Pause) -> Int {
  match self {
    :perfect => pause.watched
    :follows_the_nose => (pause.turn + 24 + gap(pause) / 2) / gap(pause)
    :flees_the_nose => if pause.turn > 0 { 0 } else { pause.level.crowd_size - 1 }
    :picks_the_first => 0
  }
}

const seed = 3

fn open_chart(habit: Habit) -> BrowserTab {
  tab = open_tab("/")
  picks = Parade(seed).pauses.map(pause => habit.pick(pause))
  skip_to(tab, Bookmark { seed, picks, has_moved_on: true })
  tab
}

// The degrees that a tick is labeled with, which are negative to the left.
fn degrees(label: Str) -> F64 {
  size = label.cut_text("°").0.to_float() else panic("{label} isn't an angle")
  if label.ends_with("left") { -size } else { size }
}

// Finds an axis's units per degree, and checks that all of its ticks agree.
fn scale_of(tab: BrowserTab, tick: Str, coordinate: Int) -> F64 {
  ticks = tab.texts(css(tick)).map(label => {
    transform = tab.attribute(css(tick, text: label), "transform") else ""
    both = transform.replace("translate(", "").replace(")", "").split(' ').list()
    (degrees(label), both[coordinate].to_float() else panic("{label} has no place"))
  })

  scale = ticks[0].1 / ticks[0].0
  expect ticks.size == 5 and ticks.all(((angle, at)) => (at - angle * scale).abs() < 0.01)
  scale
}

// Turns the chart's units into degrees of turn and of miss.
type Axes { scale: Point }

fn Axes.new(tab: BrowserTab) -> Axes {
  Axes { scale: Point { x: scale_of(tab, ".x-tick", 0), y: scale_of(tab, ".y-tick", 1) } }
}

fn Axes.read(self, tab: BrowserTab, mark: Str, x: Str, y: Str) -> Point {
  Point { x: numbers(tab, mark, x)[0] / @scale.x, y: numbers(tab, mark, y)[0] / @scale.y }
}

fn Axes.ends(self, tab: BrowserTab, line: Str) -> List<Point> {
  [@read(tab, line, "x1", "y1"), @read(tab, line, "x2", "y2")]
}

test "the nose's line misses by as much as the turn, and the player's line has the slope shown" {
  tab = open_chart(each(Habit.all))
  axes = Axes(tab)
  nose = axes.ends(tab, ".all-nose")
  expect nose.all(end => (end.y - end.x).abs() < 0.01) and nose[0].x < -10.0 and nose[1].x > 10.0

  ends = axes.ends(tab, ".pull-line")
  percent = (100.0 * (ends[1].y - ends[0].y) / (ends[1].x - ends[0].x)).round().to_int_clamped()
  expect tab.texts(css(".figure strong")) == ["{percent}%"]
  expect tab.name_of(css(".chart svg")).ends_with("a slope of {percent}%.")
}

test "each dot has its miss and its color, and nothing runs off the chart" {
  habit = each(Habit.all)
  tab = open_chart(habit)
  axes = Axes(tab)
  room = degrees(tab.texts(css(".y-tick"))[4]) + 0.01
  for round, pause in Parade(seed).pauses {
    miss = (habit.pick(pause) - pause.watched) * gap(pause)
    to_nose = pause.turn - (pause.watched * gap(pause) - 24)
    flag = if miss == 0 { "exact" } else if miss * to_nose > 0 { "toward" } else { "away" }
    dot = axes.read(tab, "#dot-{round + 1}.flag-{flag}", "cx", "cy")
    expect (dot.y - F64(miss)).abs() < 0.01 and dot.y.abs() <= room
  }

  expect (axes.ends(tab, ".pull-line") + axes.ends(tab, ".all-nose")).all(
    end => end.y.abs() <= room
  )

  // The band is a bow tie, which is as wide on each side of the line, and at each end.
  [a, b, c, d] = corners(tab, ".band").map(corner => corner.y / axes.scale.y) else panic("no band")
  expect [a, b, c, d].all(y => y.abs() <= room) and (a + b - c - d).abs() < 0.01
  ends = axes.ends(tab, ".pull-line")
  expect (a + d - 2.0 * ends[0].y).abs() < 0.01 and (b + c - 2.0 * ends[1].y).abs() < 0.01
}

test "always picking the same end of the crowd reads as 0%, and isn't blamed on the nose" {
  tab = open_chart(:picks_the_first)
  expect tab.texts(css(".figure strong")) == ["0%"]
  expect tab.texts(css(".summary h2")) == ["Not the nose’s fault"]
}

test "the chart puts every dot and the line where its axes say" {
  set_time_limit(120s)
  tab = open_parade()
  notes = play_parade(tab, side => if side > 0 { 2 } else { 0 })
  expect tab.texts(css(".y-tick")) == ["24° left", "12° left", "0°", "12° right", "24° right"]

  // So a degree of miss is 7 units, and a degree of turn is 9.
  expect tab.attribute(css(".y-tick", text: "24° right"), "transform") == "translate(-252 -168)"
  expect tab.attribute(css(".x-tick", text: "20° right"), "transform") == "translate(180 168)"
  for round, note in notes {
    expect numbers(tab, "#dot-{round + 1}", "cy")[0].is_near(F64(-7 * note.miss), 0.01)
    expect numbers(tab, "#dot-{round + 1}", "cx")[0]
      .is_near(F64(9 * note.turn + 11 * (round / 8 - 1)), 0.01)
  }

  mean = F64(notes.sum(note => note.miss)) / 24.0
  expect numbers(tab, ".pull-line", "y1")[0].is_near(-7.0 * (mean - 28.0 * slope_of(notes)), 0.01)
  expect numbers(tab, ".pull-line", "y2")[0].is_near(-7.0 * (mean + 28.0 * slope_of(notes)), 0.01)

  // A level has one pair of twins for each size of turn.
  var scatter = -8100.0 * slope_of(notes).powi(2)
  for level in notes.chunks(8) {
    for size in [10, 15, 20, 25] {
      swing =
        level.filter(note => note.turn.abs() == size).sum(note => note.miss * note.turn / size)
      scatter += F64(swing * swing) / 2.0
    }
  }

  margin = 2.201 * (scatter / 11.0).sqrt() / 90.0
  expect tab.is_visible("nose pull, give or take {(margin * 100.0).to_fixed(0)}")
  band = numbers(tab, ".band", "points")
  expect (band[5] - band[3]).is_near(7.0 * 2.0 * 28.0 * margin, 0.01)
}
