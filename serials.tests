test "serials can be added in any order, and can return once they're removed" (numbers: List<u8>) {
  var serials = Serials.new(), expected = Set<Serial>()
  for number in numbers {
    serial = Int(number) % 8
    if expected.swap_remove(serial) {
      serials.remove(serial)
    } else {
      serials.add(serial)
      expected.add(serial)
    }

    expect Set.of(serials.all()) == expected and serials.oldest() == expected.keys().min()
  }
}

test "serials can be removed in any order, while others are added" {
  var serials = Serials.new(), expected = List<Serial>()
  for round in 0..6 {
    if round < 3 {
      for serial in [2 * round, 2 * round + 1] {
        serials.add(serial)
        expected.push(serial)
      }
    }

    serials.remove(expected.remove(each(0..expected.size)))
    expect serials.all().sorted() == expected and serials.oldest() == expected.first()
    expect serials.has_several() == (expected.size > 1)
  }

  expect serials.heap.is_empty()
}
