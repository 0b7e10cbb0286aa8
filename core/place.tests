test "a position is read back as it was given, however the counter was set" (
  setting: Position,
  here: Place,
  position: Position,
) {
  numbering = Numbering.with_reading(setting, here)
  expect numbering.reading(here) == setting
  expect numbering.place(setting) == as_shown(here)
  expect numbering.reading(numbering.place(position)) == position
}

test as_shown {
  1999  => 1000
  -1999 => -1000
  2000  => 2000
}
