// Where the spectators stand at each level. A bearing is in whole degrees, measured at the middle
// of the mayor's head. Zero is straight at the player, and positive is to the player's right.

// The crowd reaches this far to each side.
pub const widest_bearing = 24

// `least_gap` is how many degrees apart two spectators have to be at that level.
pub table Level | title: Str         | crowd_size: Int | least_gap: Int {
  lane          | "Pudding Lane"     | 5               | 12
  street        | "High Street"      | 7               | 8
  square        | "Town Hall Square" | 9               | 6
}

// Places along the curb are numbered from 0, starting at the player's left.
pub fn Level.has_place(self, place: Int) -> Bool { 0 <= place < @crowd_size }

pub fn Level.bearing(self, place: Int) -> Int {
  require @has_place(place)
  claim -widest_bearing <= result <= widest_bearing

  place * (2 * widest_bearing / (@crowd_size - 1)) - widest_bearing
}

// Whoever is watched, everyone else stands at least the level's gap away.
pub proof fn spectators_stand_apart(level: Level, left: Int, right: Int) {
  require level.has_place(left), level.has_place(right), left < right
  claim level.bearing(right) - level.bearing(left) >= level.least_gap >= 6
}

fn bearings(level: Level) -> List<Int> {
  List.filled_by(level.crowd_size, place => level.bearing(place))
}

expect bearings(:lane) == [-24, -12, 0, 12, 24]
expect bearings(:street) == [-24, -16, -8, 0, 8, 16, 24]
expect bearings(:square) == [-24, -18, -12, -6, 0, 6, 12, 18, 24]
