test "a steady spin gives the rim's speed, either way" {
  body = Body.new(Deck {}, 50_000, 400_000)
  way = each(1, -1)
  var tachometer = Tachometer.new()
  for _ in 0..100 { tachometer.read(10 * way) }

  // That's 10,000 counts a second, of 19.175 µm each.
  expect (tachometer.rim_speed(Deck {}, body) - 191_750 * way).abs() < 200
  expect (tachometer.rough_rim_speed(body) - 191_750 * way).abs() < 200
  expect tachometer.way() == way and tachometer.rim_acceleration(body) == 0
}

test "a counter that flickers isn't turning either way" {
  var tachometer = Tachometer.new()
  for tick in 0..100 {
    tachometer.read(if tick % 2 == 0 { 1 } else { -1 })
    expect tachometer.way() == 0
  }
}
