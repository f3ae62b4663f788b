const travel = Travel { min: -720.0, max: 720.0 }

fn marks(from: F64, sign: F64) -> List<F64> {
  var found = List<F64>()
  for rank in 0..rank_count {
    if mark(from, travel, sign, rank) is some(angle) { found.push(angle) }
  }

  found
}

test "an angle that's on offer stays on offer all the way there" {
  (from, sign) = (each(-719.99, -0.3, 0.0, 24.27, 180.0, 511.9), each(1.0, -1.0))
  for angle in marks(from, sign) {
    expect (angle - from) * sign > 0.0
    for part in 1..1000 {
      expect marks(from + (angle - from) * F64(part) / 1000.0, sign).has(angle)
    }
  }
}
