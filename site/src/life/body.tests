test "a bird reaches any perch and stands on it, however long the steps are" (
  x: u8,
  y: u8,
  up: u8,
) {
  perch = Perch { at: vec2(F32(x) * 6, 250 + F32(y) * 2), height: F32(up) / 2 }
  for steps_a_second in [10, 60] {
    var body = Body.new(Perch { at: vec2(760, 372), height: 80 }, Int(x))
    for _ in 0..steps_a_second * 20 { body.settle_on(perch, 1 / F32(steps_a_second)) }
    expect not body.is_flying and body.distance_to(perch.at) < 0.1
    expect (body.height - perch.height).abs() < 0.1
  }
}
