import ./samples { a, b, c, d, flawless, played }
import ./verdict { Verdict }

fn figures(saved: [Score]) -> Text {
  pull = Record(saved).combined() else return "no verdict"
  "{pull.found} of {pull.picks()}, {pull.percent()}% ± {pull.margin_percent()}, {Verdict.of(pull).name}"
}

expect figures([]) == "no verdict"
expect figures([a]) == "13 of 24, 15% ± 15, unclear"
expect figures([b]) == "18 of 24, 11% ± 16, unclear"
expect figures([c]) == "10 of 24, 9% ± 15, unclear"
expect figures([d]) == "10 of 24, 15% ± 12, tugged"
expect figures([b, a]) == "31 of 48, 13% ± 10, tugged"
expect figures([c, b, a]) == "41 of 72, 12% ± 8, tugged"
expect figures([d, c, b, a]) == "51 of 96, 13% ± 6, tugged"

test "only the last six that were saved are listed" {
  saved = [flawless(11), flawless(10), flawless(9), d, c, b, a]
  expect Record(saved).listed == saved[..6] and figures(saved) == "110 of 144, 6% ± 4, tugged"
}

test "a parade that was somehow saved twice counts once, with its first result" {
  expect Record([flawless(a.seed), b, a]).listed == [b, a]
}

test "a look that two parades share isn't taken for a twin" {
  expect figures([played(6, "5".repeat(24)), played(5, "1".repeat(24))])
    == "8 of 48, 0% ± 0, astray"
}

test "picks that don't make a whole parade keep their place, and don't count" {
  whole = c.picks else panic("no picks")
  picks = each(
    List<Int>(),
    whole[..23] + [],
    whole + [0],
    whole[..23] + [9],
    [5] + whole[1..],
    [-1] + whole[1..],
  )

  damaged = Score { ..c, picks }
  expect Record([b, damaged, a]).listed == [b, damaged, a]
  expect figures([b, damaged, a]) == figures([b, a]) and figures([damaged]) == "no verdict"
}
