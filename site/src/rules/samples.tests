// Finished parades for the tests.
import ./parade { Parade }
import ./scores { Score }
import ./session { Session }

// Each digit is the number that a spectator wears, in the order of the pauses.
pub fn played(seed: Int, digits: Str) -> Score {
  picks = digits.bytes.filter_map(digit => digit.to_digit(10)).map(number => Int(number) - 1)
  Score.of(Session.resume(seed, picks, true))
}

pub fn flawless(seed: Int) -> Score {
  Score { seed, percent: 0, picks: Parade(seed).pauses.map(pause => pause.watched) }
}

pub const a = played(5, "14524334 31262365 96896721")
pub const b = played(6, "14555144 75656172 81841119")
pub const c = played(7, "22444555 65737757 18413678")
pub const d = played(8, "55345554 77475116 97795878")

// What the page saved before there was a record, with no picks.
pub const old_results = `[{"seed":100,"percent":22},{"seed":101,"percent":9}]`
