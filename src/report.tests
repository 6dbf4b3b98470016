test "many nines aren't rounded up to 100%" {
  shown = [0.0, 0.5, 0.97123, 0.99871234, 0.99999999712, 1.0].map(
    availability => percent(availability, availability_places(availability))
  )
  expect shown == ["0.0%", "50.0%", "97.12%", "99.871%", "99.999999712%", "100%"]
}
