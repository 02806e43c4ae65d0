// The numbers that say how old links are, and a queue of them that any can join or leave.

// A link gets the next number when it's added, so a smaller number means an older link.
pub type Serial = Int

// A removed serial stays in the heap for a while, so that it needn't be searched for.
pub type Serials { live: Set<Serial>, heap: Heap<Serial> }
  claim is_heap(@heap.items(), is_older)
  claim every serial in @live { @heap.items().has(serial) }
  claim @heap.items().size == 0 or @live.has(@heap.items()[0])

  // Removed serials never take up more room than the rest.
  claim @heap.items().size <= 2 * @live.size

fn is_older(one: Serial, other: Serial) -> Bool { one < other }

pub fn Serials.new() -> Serials {
  claim every serial: Serial { not result.has(serial) }

  Serials { live: Set(), heap: Heap() }
}

pub fn Serials.add(edit self, serial: Serial) {
  claim every other: Serial { @has(other) == (other == serial or (old self).has(other)) }

  if @live.add(serial) { @heap.push(serial, is_older) }
}

pub fn Serials.remove(edit self, serial: Serial) {
  claim every other: Serial { @has(other) == (other != serial and (old self).has(other)) }

  @live.swap_remove(serial)
  if @heap.size > 2 * @live.size { @heap = Heap.of(@live.keys(), is_older) }

  size = @heap.size
  for popped in 0..size {
    invariant @heap.items().size == size - popped and is_heap(@heap.items(), is_older)
    invariant every kept in @live { @heap.items().has(kept) }

    if @heap.peek() is some(top) and @live.has(top) { break }
    @heap.pop(is_older)
  }
}

pub fn Serials.oldest(self) -> Serial? {
  claim if result is some(oldest) { @has(oldest) }
  claim every other: Serial {
    if @has(other) { result is some(oldest) and oldest <= other }
  }

  @heap.peek()
}

pub fn Serials.has_several(self) -> Bool {
  claim result == any one: Serial, other: Serial { one != other and @has(one) and @has(other) }

  @live.size > 1
}

// Returns the serials in no particular order.
pub fn Serials.all(self) -> List<Serial> {
  claim every serial: Serial { result.has(serial) == @has(serial) }

  @live.keys()
}

pub spec fn Serials.has(self, serial: Serial) -> Bool {
  opaque

  @live.has(serial)
}
