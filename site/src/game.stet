// The game's state, and all that can change it.
import ./model/pose { Pose }
import ./rules/session { Session }

pub var session = Session(Random.below(1 << 48))

pub live pose = Pose.at(@session.pause())

pub fn start() {
  @session.start()
  @session.halt()
}

pub fn pick(place: Int) { _ = @session.pick(place) }

pub fn move_on() {
  @session.move_on()
  @session.halt()
}
