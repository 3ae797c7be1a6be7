fn summary(slope: F64, margin: F64, found: Int = 12) -> Text {
  dragged = (slope * 8100.0).round().to_int_clamped()
  pull = Pull { parades: 1, dragged, drift: 0.0, margin, found }
  "{headline(Verdict.of(pull))}: {meaning(pull)}"
}

test "each kind of result has its own headline and sentence" {
  shift = "For every 10° that he turned his head, your pick slid"
  expect summary(0.42, 0.1) == "Led by the nose: {shift} 4.2° the same way."
  expect summary(0.186, 0.1) == "A gentle tug: {shift} 1.9° the same way."
  expect summary(-0.3, 0.1).starts_with("Contrary by nature: {shift} 3.0° the other way.")
  expect summary(0.05, 0.1).starts_with("Nose-proof: Your picks showed no clear lean")
  expect summary(0.05, 0.1, found: 11).starts_with("Not the nose’s fault: Your picks showed no")
  expect summary(0.2, 0.3).starts_with("Too scattered to call: Your picks varied too much")
}
