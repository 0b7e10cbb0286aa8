const at_rest = Sensors { left: 0, right: 65_535, roller: 100, arm: 30_000 }

test counted {
  10, 15    => 5
  65_530, 4 => 10
  4, 65_530 => -10
  0, 32_767 => 32_767
}

test "movement is read across a counter's wrap" {
  var odometer = Odometer.new(at_rest)
  moved = odometer.read(Deck {}, Sensors { ..at_rest, left: 65_533, right: 6, roller: 104 })
  expect moved == Movement { left: -3, right: 7, tape: 100_000 }
}

test "a stop is confirmed after a fifth of a second, even if the counters flicker" {
  deck = Deck { counts_per_turn: 4096, roller_step: 100_000 }
  var odometer = Odometer.new(at_rest)
  for tick in 0..200 {
    expect not odometer.is_stopped
    flicker = u16(tick % 2)
    _ = odometer.read(deck, Sensors { ..at_rest, left: flicker, roller: 100 + flicker })
  }

  expect odometer.is_stopped
}

test "a slow creep on any one counter is never taken for a stop" {
  creeping = each(0..3)
  var odometer = Odometer.new(at_rest), sensors = at_rest
  for tick in 0..2000 {
    if tick % 20 == 0 {
      match creeping {
        0 => sensors.left -%= 1
        1 => sensors.right +%= 1
        else => sensors.roller +%= 1
      }
    }

    _ = odometer.read(Deck {}, sensors)
    expect not odometer.is_stopped
  }
}
