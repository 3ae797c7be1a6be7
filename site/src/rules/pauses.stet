// Who the mayor watches at each pause, and how his head is turned meanwhile.
import random { Rng }
import ./levels { Level }

// A head turn is a bearing, so a negative one is to the player's left.
pub type Turn = Int where it is -25 | -20 | -15 | -10 | 10 | 15 | 20 | 25

pub data Pause { level: Level, watched: Int, turn: Turn } where level.has_place(watched)

// The one bearing that both eyes are aimed at.
pub fn Pause.gaze(self) -> Int {
  // Exactly one spectator stands there, and nobody else is within the level's gap of it.
  claim every place in 0..@level.crowd_size {
    (@level.bearing(place) == result) == (place == @watched)
  }

  claim every place in 0..@level.crowd_size {
    ((@level.bearing(place) - result).abs() < @level.least_gap) == (place == @watched)
  }

  @level.bearing(@watched)
}

// The same look, with the head turned just as far the other way.
pub fn Pause.twin(self) -> Pause {
  claim result.turn == -@turn and result.level == @level and result.watched == @watched

  Pause { ..self, turn: -@turn }
}

pub spec fn is_paired(pauses: [Pause]) -> Bool {
  every pause: Pause {
    pauses.count(other => other == pause) == pauses.count(other => other == pause.twin())
  }
}

// Deals the eight pauses of a level, as four pairs of twins in a random order. Twins differ only in
// the head, so a habit such as favoring the middle of the crowd can't pass for the nose's pull.
pub fn deal(level: Level, edit rng: Rng) -> List<Pause> {
  claim result.size == 8 and every pause in result { pause.level == level }
  claim result.count(pause => pause.turn < 0) == 4
  claim result.count(pause => pause.turn > 0) == 4
  claim is_paired(result)
  claim result.sum(pause => pause.turn) == 0
  claim result.sum(pause => pause.turn * pause.turn) == 2700

  var pauses = List<Pause>()
  for pair in 0..4 {
    invariant pauses.count(pause => pause.turn < 0) == pair
    invariant pauses.count(pause => pause.turn > 0) == pair
    invariant is_paired(pauses)
    invariant pauses.sum(pause => pause.turn) == 0
    invariant pauses.sum(pause => pause.turn * pause.turn) == [0, 200, 650, 1450, 2700][pair]

    pause = Pause { level, watched: rng.below(level.crowd_size), turn: 10 + 5 * pair }
    pauses.push(pause)
    pauses.push(pause.twin())
  }

  rng.shuffle(edit pauses)
  pauses
}
