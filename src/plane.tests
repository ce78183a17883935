test "each step is one edge long, at its angle" {
  direction = each(0..10)
  spot = origin.step(direction).spot()
  angle = F64(direction) * pi / 5.0
  expect (spot.x - angle.cos()).abs() < 1e-12 and (spot.y - angle.sin()).abs() < 1e-12
}

test "a walk around a pentagon ends exactly where it began, however often it's made" {
  var walker = origin
  for lap in 0..1000 {
    for side in 0..5 { walker = walker.step(turned(0, lap + 2 * side)) }
  }

  expect walker == origin
}

test "signs are right where a float's would be wrong" {
  // Neighboring Fibonacci numbers miss the golden ratio by less and less, on alternate sides.
  var small = 1, large = 1
  for index in 0..80 {
    is_large_above = index % 2 == 1
    expect Golden { whole: large, phi: -small }.is_positive() == is_large_above
    expect Golden { whole: -large, phi: small }.is_positive() != is_large_above
    (small, large) = (large, small + large)
  }

  expect not Golden {}.is_positive()
}

test "left of a line agrees with trigonometry" (walk: List<Direction>, direction: Direction) {
  var walker = origin
  for step in walk.first_items(30) { walker = walker.step(step) }

  angle = F64(direction) * pi / 5.0
  distance = angle.cos() * walker.spot().y - angle.sin() * walker.spot().x
  expect walker.is_left_of(origin, direction) == (distance > 1e-9)
}
