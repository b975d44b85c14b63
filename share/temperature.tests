pub fn celsius(degrees: Int) -> Temperature {
  Scale.celsius.reading(degrees) else panic("no room is that hot or cold")
}

test "a reading is shown as it was typed" {
  scale = each(Scale.celsius, Scale.fahrenheit)
  for degrees in scale.lowest..=scale.highest {
    reading = scale.reading(degrees) else panic("it's in range")
    expect scale.number(reading) == "{degrees}" and scale.nearest_degree(reading) == degrees
  }
}

test "a reading that no room could have is refused" {
  expect Scale.celsius.reading(each(-1, 46, 72, Int.max_value())) is none
  expect Scale.fahrenheit.reading(each(21, 31, 114)) is none
}

test "the scales agree" {
  expect Scale.fahrenheit.reading(68) == celsius(20)
  expect Scale.fahrenheit.show(celsius(21)) == "69.8°F"
  expect Scale.fahrenheit.nearest_degree(celsius(21)) == 70
  expect Scale.celsius.show(710) == "21.7°C"
}

test "the settings are the whole degrees from 15 to 30 °C, or 59 to 86 °F" {
  (scale, first, last) = each((Scale.celsius, 15, 30), (Scale.fahrenheit, 59, 86))
  expected = List.filled_by(last - first + 1, i => "{first + i}")
  expect scale.settings().map(setting => scale.number(setting)) == expected
}
