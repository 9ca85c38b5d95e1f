test "the steps to land in a range are those of a walk around the ring" {
  for ring in 2..=22 {
    for step in 0..ring {
      landings = List.filled_by(ring, steps => steps * step % ring)
      for low in 1..ring {
        for high in low..ring {
          expect steps_to_land(step, ring, low, high)
            == landings.find_where(at => low <= at <= high)
        }
      }
    }
  }
}

test "the largest Fibonacci numbers, which recurse deepest, land in range" {
  var step = 1, ring = 2
  while step + ring <= 1 << 56 { (step, ring) = (ring, step + ring) }
  for place in [1, ring / 3, ring - 1] {
    steps = try steps_to_land(step, ring, place, place)
    expect 0 < steps < ring and i128(steps) * step % ring == place
  }
}
