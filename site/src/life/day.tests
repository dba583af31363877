test "a day runs from dawn to night, and then the next begins" {
  var day = Day {}, periods: List<Period> = [:dawn]
  for _ in 0..170 {
    day.advance(0.5)
    if periods.last() != day.period() { periods.push(day.period()) }
  }

  expect periods == [:dawn, :day, :dusk, :night, :dawn]
  expect day == Day { number: 2, hour: 5 }
}

test "the dark comes and goes without a jump" {
  var day = Day {}
  for _ in 0..900 {
    before = day.darkness()
    day.advance(0.1)
    expect (day.darkness() - before).abs() < 0.03
  }
}
