// A player for page tests, who knows nothing but what's drawn.
import json
import test_tabs { BrowserTab, becomes_true, css, open_blank_tab, open_tab }
import ../model/outline { Outline, Point }
import ../rules/bookmark { Bookmark }
import ../rules/samples
import ../rules/scores { Score }

pub const slider = "Turn his head. His gaze won’t budge."

pub fn open_parade() -> BrowserTab {
  tab = open_tab("/")
  tab.set_frame_rate(2)
  tab.click("Start the parade")
  wait_for_pause(tab)
  tab
}

// With less motion there are no marches, so a whole parade is quick.
pub fn open_still_tab(is_touched: Bool = false) -> BrowserTab {
  tab = open_blank_tab()
  if is_touched { tab.add_touch_screen() }
  tab.set_reduced_motion(true)
  tab.visit("/")
  tab
}

pub fn open_still_parade(width: Int, height: Int) -> BrowserTab {
  tab = open_still_tab()
  tab.resize(width, height)
  tab.click("Start the parade")
  tab
}

// Opens the welcome screen in a browser that remembers these results, with the latest first.
pub fn open_with(scores: [Score], is_touched: Bool = false) -> BrowserTab {
  tab = open_still_tab(is_touched: is_touched)
  tab.store(:local, "scores", json.encode(scores))
  tab
}

// Opens the replay of one of parade A's pauses.
pub fn open_replay(pause: Int, is_touched: Bool = false) -> BrowserTab {
  tab = open_still_tab(is_touched: is_touched)
  play_to(tab, samples.a, pause)
  tab
}

// A place in a parade, for tests in which the earlier picks don't matter. They're all spectator 1.
pub fn after(picks: Size, has_moved_on: Bool = true, seed: Int = 5) -> Bookmark {
  Bookmark { seed, picks: List.filled(picks, 0), has_moved_on }
}

pub fn skip_to(tab: BrowserTab, bookmark: Bookmark) {
  tab.store(:session, "parade", json.encode(bookmark))
  tab.reload()
}

fn picks_of(score: Score) -> List<Int> { score.picks else panic("an old result can't be played") }

// Goes to a round of this result's parade, where the mayor is waiting for the pick. Rounds are
// numbered from 0, and 24 is the result.
pub fn skip_into(tab: BrowserTab, score: Score, round: Int) {
  skip_to(tab, Bookmark { seed: score.seed, picks: picks_of(score)[..round], has_moved_on: true })
}

// In a still tab, makes this result's picks from that round on, and goes to the chart.
pub fn play_on(tab: BrowserTab, score: Score, round: Int) {
  for place in picks_of(score)[round..] {
    tab.press("{place + 1}")
    tab.press("enter")
  }
}

// Makes this result's pick at a pause, and stays for the replay. Pauses are numbered from 1.
pub fn play_to(tab: BrowserTab, score: Score, pause: Int) {
  skip_into(tab, score, pause - 1)
  tab.press("{picks_of(score)[pause - 1] + 1}")
}

// Makes just the last pick of this result's parade, and goes to the chart. It begins with a reload.
pub fn finish(tab: BrowserTab, score: Score) {
  skip_into(tab, score, 23)
  play_on(tab, score, 23)
}

// Finishes a parade as storage fills up, and leaves it full.
pub fn finish_unsaved(tab: BrowserTab, score: Score) {
  skip_into(tab, score, 23)
  tab.set_storage_full(true)
  play_on(tab, score, 23)
  expect tab.is_visible("Not saved")
}

// Plays a new parade with no reload, which would lose the tab's unsaved ones. It starts at the
// welcome screen or a result, and returns the row that the record should have for the new result.
pub fn play_another(tab: BrowserTab, next_number: fn() -> Int) -> Text {
  click_if_there(tab, "Another parade")
  tab.click("Start the parade")
  for _ in 0..24 {
    wait_for_pause(tab)
    tab.press("{next_number()}")
    tab.press("enter")
  }

  [found, headline, percent, margin] =
    tab.texts(css(".summary :is(.eyebrow, h2), .figure > *")) else panic("no result")
  pull = percent + margin.replace("nose pull", "")
  "{found.replace("You found ", "")} | {pull} | {headline}"
}

pub fn click_if_there(tab: BrowserTab, button: Str) {
  if tab.count(css("button", text: button)) > 0 { tab.click(button) }
}

pub fn all_saved(tab: BrowserTab) -> List<Text?> {
  tab.stored_keys(:local).map(key => tab.stored(:local, key))
    + tab.stored_keys(:session).map(key => tab.stored(:session, key))
}

pub fn wait_for_pause(tab: BrowserTab) {
  expect becomes_true(10s, () => tab.is_visible("Who is he watching?"))
}

pub fn pick(tab: BrowserTab, number: Int) { tab.click(css(".spectator", text: "{number}")) }

pub fn march_on(tab: BrowserTab) {
  tab.click("March on")
  wait_for_pause(tab)
}

// All the numbers in an attribute, such as a polygon's points or a transform.
pub fn numbers(tab: BrowserTab, selector: Str, attribute: Str) -> List<F64> {
  text = tab.attribute(css(selector), attribute) else panic("{selector} has no {attribute}")
  spaced = text.replace(",", " ").replace("(", " ").replace(")", " ")
  spaced.split(' ').list().filter_map(word => word.to_float())
}

pub fn corners(tab: BrowserTab, polygon: Str) -> Outline {
  all = numbers(tab, polygon, "points")
  List.filled_by(all.size / 2, i => Point { x: all[2 * i], y: all[2 * i + 1] })
}

pub fn middle(tab: BrowserTab, polygon: Str) -> (F64, F64) {
  all = corners(tab, polygon)
  (all.sum(corner => corner.x) / F64(all.size), all.sum(corner => corner.y) / F64(all.size))
}

pub fn line_end(tab: BrowserTab, line: Str) -> (F64, F64) {
  (numbers(tab, line, "x2")[0].round(), numbers(tab, line, "y2")[0].round())
}

pub fn marker_at(tab: BrowserTab, marker: Str) -> (F64, F64) {
  at = numbers(tab, marker, "transform")
  (at[0].round(), at[1].round())
}

pub fn spectator_at(tab: BrowserTab, number: Int) -> List<F64> {
  numbers(tab, ".spectator[aria-label^='{number},']", "transform")
}

// Lays a ruler from the middle of an eyeball through its pupil, and finds whose face it meets.
fn follow_eye(tab: BrowserTab, eye: Str) -> List<Int> {
  (x, y) = middle(tab, ".stage {eye} .lid")
  (pupil_x, pupil_y) = middle(tab, ".stage {eye} .pupil")
  List.filled_by(tab.count(css(".spectator")), i => i + 1).filter(number => {
    face = spectator_at(tab, number)
    (x + (pupil_x - x) * (face[1] - y) / (pupil_y - y) - face[0]).abs() < 5.0
  })
}

// The number of the one spectator whom both eyes are drawn looking at.
pub fn watched_number(tab: BrowserTab) -> Int {
  met = follow_eye(tab, ".far-eye")
  expect met.size == 1 and follow_eye(tab, ".near-eye") == met
  met[0]
}

// How far the nose is drawn to the right of the middle of the head.
pub fn nose_offset(tab: BrowserTab) -> F64 { middle(tab, ".stage .near-eye ~ .paint-nose").0 }

// The head's turn, as the replay draws it.
pub fn nose_bearing(tab: BrowserTab) -> Int {
  (x, z) = (numbers(tab, ".nose-line", "x2")[0], numbers(tab, ".nose-line", "y2")[0])
  x.atan2(z).to_degrees().round().to_int_clamped()
}

// The outlines of a drawn head's socket, pupil and nose, to compare with another drawing's.
pub fn face_in(tab: BrowserTab, picture: Str) -> Text {
  [".near-eye .paint-white", ".near-eye .pupil", ".near-eye ~ .paint-nose"]
    .map(part => tab.attribute(css("{picture} {part}"), "points") else panic("no {part}"))
    .join(";")
}

// What the player noted down in one round. Spectators go by their numbers, and the rest is degrees.
pub data Note {
  watched: Int,
  picked: Int,
  gaze: Int,
  turn: Int,
  miss: Int,
  explanation: Text,
  face: Text,
}

// The squares of a parade's turns add up to 6 * (100 + 225 + 400 + 625).
pub fn slope_of(notes: [Note]) -> F64 { F64(notes.sum(note => note.turn * note.miss)) / 8100.0 }

// Plays through to the chart. `slip` is given the side that the nose is on, as -1 or 1, and says
// how many places to the right of the watched spectator to pick, as far as the crowd goes.
pub fn play_parade(tab: BrowserTab, slip: fn(Int) -> Int) -> List<Note> {
  var notes = List<Note>()
  for round in 0..24 {
    (crowd, gap) = [(5, 12), (7, 8), (9, 6)][round / 8]
    expect tab.is_visible("Pick one of the {crowd} spectators. They stand {gap}° apart.")
    expect tab.count(css(".spectator")) == crowd
    expect tab.has_text(css(".progress"), "Level {round / 8 + 1} of 3")
    watched = watched_number(tab)
    picked = (watched + slip(if nose_offset(tab) < 0.0 { -1 } else { 1 })).clamp(1, crowd)
    pick(tab, picked)
    notes.push(Note {
      watched,
      picked,
      gaze: (watched - 1) * gap - 24,
      turn: nose_bearing(tab),
      miss: (picked - watched) * gap,
      explanation: tab.texts(css(".news p"))[0],
      face: face_in(tab, ".stage"),
    })

    if round < 23 { march_on(tab) }
  }

  tab.click("See your chart")
  notes
}
