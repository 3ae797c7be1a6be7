// There are few enough heads and pauses that tests can try them all.
import ../rules/levels { Level }
import ../rules/pauses { Pause, Turn }

pub fn every_pause() -> List<Pause> {
  var all = List<Pause>()
  for level in Level.all {
    for watched in 0..level.crowd_size {
      for degrees in -180..=180 {
        if Turn.of(degrees) is some(turn) { all.push(Pause { level, watched, turn }) }
      }
    }
  }

  all
}

expect every_pause().size == (5 + 7 + 9) * 8
