const widest = Travel { min: -720.0, max: 720.0 }

// Returns the azimuths that are on offer to a motor that runs one way.
fn on_offer(azimuth: F64, heading: Heading) -> List<F64> {
  (from, limits) = (Pose { azimuth, elevation: 0.0 }, Limits { azimuth: widest, elevation: widest })
  nearest_first
    .filter(stop => stop is :mark(way, _) | :limit(way) and way == heading)
    .filter_map(stop => stop.pose(from, limits)?.azimuth)
}

test "an angle that's on offer stays on offer all the way there" {
  from = each(-719.99, -0.3, 0.0, 24.27, 180.0, 511.9)
  heading = each(Heading.clockwise, :counterclockwise)
  expect not on_offer(from, heading).is_empty()
  for angle in on_offer(from, heading) {
    expect (angle - from) * heading.sign > 0.0
    for part in 1..1000 {
      expect on_offer(from + (angle - from) * F64(part) / 1000.0, heading).has(angle)
    }
  }
}
