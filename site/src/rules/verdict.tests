import ./pull { ParadeCount }

fn verdict_of(slope: F64, margin: F64, found: Int = 12, parades: ParadeCount = 1) -> Verdict {
  dragged = (slope * 8100.0 * F64(parades)).round().to_int_clamped()
  Verdict.of(Pull { parades, dragged, drift: 0.0, margin, found })
}

expect verdict_of(0.30, 0.10) == :led
expect verdict_of(0.29, 0.10) == :tugged
expect verdict_of(0.10, 0.10) == :unmoved
expect verdict_of(-0.11, 0.10) == :pushed
expect verdict_of(0.35, 0.40) == :unclear
expect verdict_of(0.11, 0.10) == :tugged
expect verdict_of(-0.10, 0.10) == :unmoved
expect verdict_of(0.0, 0.15) == :unmoved
expect verdict_of(0.0, 0.20) == :unmoved
expect verdict_of(0.0, 0.21) == :unclear
expect verdict_of(0.10, 0.11) == :unclear
expect verdict_of(-0.10, 0.11) == :unclear
expect verdict_of(0.044, 0.164) == :unmoved  // The player reads 4 and 16.
expect verdict_of(0.10, 0.10, found: 11) == :astray
expect verdict_of(0.35, 0.40, found: 0) == :unclear
expect verdict_of(0.11, 0.10, found: 0) == :tugged
expect verdict_of(-0.11, 0.10, found: 0) == :pushed
expect verdict_of(0.0, 0.0, found: 36, parades: 3) == :unmoved
expect verdict_of(0.0, 0.0, found: 35, parades: 3) == :astray
