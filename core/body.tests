test "the torque for an acceleration is within 2% of what floats give" (
  radius: Radius,
  inertia: Inertia,
  acceleration: i16,
) {
  exact = F64(inertia) * 1e-9 * F64(acceleration) * 1e-3 / (F64(radius) * 1e-6) * 1e6
  found = Body.new(Deck {}, radius, inertia).torque_for(acceleration)
  expect (F64(found) - exact).abs() <= exact.abs() * 0.02 + 1.0
}
