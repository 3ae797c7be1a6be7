// Damages one of up to six saved results, in any way, and reads them back.
import json { Sample }
import ./samples { a, b, c, d, flawless }

type UpToFive = Int where 0 <= it <= 5

// The results that were saved before the damaged one, and after it.
fn neighbors(count: UpToFive, place: UpToFive) -> (List<Score>, List<Score>) {
  others = [a, c, Score { seed: 100, percent: -22 }, d, flawless(9)][..count]
  (others[..min(place, count)], others[min(place, count)..])
}

fn read_between(before: [Score], entry: Str, after: [Score]) -> List<Score> {
  entries =
    before.map(score => json.encode(score)) + [entry] + after.map(score => json.encode(score))
  read_all("[{entries.join(",")}]") else []
}

test "whatever a result's picks are, it keeps its place, and so do the others" (
  count: UpToFive,
  place: UpToFive,
  picks: Sample,
) {
  (before, after) = neighbors(count, place)
  text = picks.tree().json()
  entry = each(
    "\{\"seed\":6,\"percent\":11,\"picks\":{text}\}",
    "\{ \"picks\": [{text}], \"percent\": 11, \"seed\": 6 \}",
  )

  found = read_between(before, entry, after)
  expect found.size == count + 1
  damaged = found[before.size]
  expect found == before + [damaged] + after
  expect (damaged.seed, damaged.percent) == (6, 11) and damaged.open() is none
}

test "an entry with no readable seed or percentage is dropped by itself" (
  count: UpToFive,
  place: UpToFive,
  value: Sample,
) {
  (before, after) = neighbors(count, place)
  text = value.tree().json()
  not_a_number = if json.try_decode<Int>(text) is none { text } else { "[{text}]" }
  entry = each(
    "[{text}]",
    "{json.quote(text)}",
    json.encode(b).replace(`"seed":6`, "\"seed\":{not_a_number}"),
    json.encode(b).replace(`"percent":11`, "\"percent\":{not_a_number}"),
  )

  expect read_between(before, entry, after) == before + after
}

test "whatever text takes the place of any part of a result, the others are all read" (
  count: UpToFive,
  place: UpToFive,
  cut: (u8, u8),
  junk: Text,
) {
  (before, after) = neighbors(count, place)
  whole = json.encode(b)
  from = Int(cut.0) % whole.size
  to = min(from + cut.1, whole.size)
  found = read_between(before, "{whole[..from]}{junk}{whole[to..]}", after)
  expect count <= found.size <= count + 1
  expect found[..before.size] == before and found[found.size - after.size..] == after
}

test "a list that's cut short anywhere keeps its whole results, and makes up no figure" {
  all = [a, b, c]
  text = json.encode(all)
  for size in 0..text.size {
    found = read_all(text[..size]) else []
    whole = text[..size].bytes.count(byte => byte == '}')
    expect whole <= found.size <= whole + 1 and found[..whole] == all[..whole]
    expect found[whole..].all(score => score == Score { ..all[whole], picks: none })
  }
}
