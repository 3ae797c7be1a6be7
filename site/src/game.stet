// The game's state, and all that can change it.
import ./band
import ./model/march
import ./model/pose { Pose }
import ./rules/parade { pauses_per_head }
import ./rules/scores { Score }
import ./rules/session { Session }
import ./saved

pub var session = saved.last_place() else new_session()

// How long the mayor has been on the move, which sets where he is in his swaying.
var sway_seconds = 0.35

// A march begins in the pose `departure`, and its progress goes from 0 to 1.
pub var departure = Pose { turn: 0.0, gaze: 0.0 }
var progress = 0.0

// After a pick, the player can turn the head by hand to see the illusion come and go.
pub var tried_turn: Int? = none
pub live shown_turn: Int = @tried_turn else @session.pause().turn

// The share of the way to this round's crowd that's still to go.
pub live way_to_go = match @session.phase {
  :waiting => 1.0
  :marching => 1.0 - march.ease(@progress)
  else => 0.0
}

pub live is_changing_heads =
  @session.phase == :marching and @session.round > 0 and @session.round % pauses_per_head == 0

// The old head leaves as the player left it. That turn could hide a new head's pupils, so he starts
// from the last pause's own.
live march_start = if @is_changing_heads {
  Pose.at(@session.parade.pauses[@session.round - 1])
} else {
  @departure
}

pub live pose = match @session.phase {
  :waiting => march.looking_about(@sway_seconds)
  :marching => march.between(@march_start, Pose.at(@session.pause()), @progress, @sway_seconds)
  else => Pose.turned(@session.pause(), @shown_turn)
}

fn new_session() -> Session { Session(Random.below(1 << 48)) }

fn save() { saved.keep_place(@session) }

pub fn start_over() {
  @session = new_session()
  save()
}

pub fn start() {
  if @session.phase != :waiting { return }
  @departure = @pose
  @session.start()
  set_off()
}

pub fn pick(place: Int) {
  if not @session.pick(place) { return }
  band.play(if place == @session.pause().watched { :fanfare } else { :groan })
  save()
  if @session.is_complete() { saved.add_score(Score.of(@session)) }
}

pub fn try_turn(degrees: Int) {
  // Turning his head makes no pick, leaves neither the parade nor the pause, and saves nothing.
  claim Session.pick never called and Session.move_on never called and Session.new never called
  claim never uses Storage

  @tried_turn = degrees
}

pub fn move_on() {
  if @session.phase != :revealed { return }
  @departure = @pose
  @session.move_on()
  set_off()
}

fn set_off() {
  @progress = 0.0
  @tried_turn = none
  if prefers_stillness() { @session.halt() }
  save()
  band.play(:march)
}

fn prefers_stillness() -> Bool { Window.matches_media("(prefers-reduced-motion: reduce)") }

task animate {
  run while @session.phase is :waiting | :marching

  var last_frame = await Window.next_frame()
  loop {
    now = await Window.next_frame()
    advance((now - last_frame) / 1000.0)
    last_frame = now
  }
}

fn advance(seconds: F64) {
  if @session.phase == :marching {
    @sway_seconds += seconds
    @progress += seconds / (if @is_changing_heads { 3.4 } else { 2.2 })
    if @progress >= 1.0 { @session.halt() }
  } else if not prefers_stillness() {
    @sway_seconds += seconds / 4.0
  }
}
