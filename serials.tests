test "serials can be removed in any order, between pushes" {
  var serials = Serials.new(), expected = List<Serial>()
  for round in 0..6 {
    if round < 3 {
      for serial in [2 * round, 2 * round + 1] {
        serials.push(serial)
        expected.push(serial)
      }
    }

    serials.remove(expected.remove(each(0..expected.size)))
    expect serials.all() == expected and serials.oldest() == expected.first()
    expect serials.has_several() == (expected.size > 1)
  }

  expect serials.slots.is_empty()
}
