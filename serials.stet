// The numbers that say how old links are, and a queue of them from which any can be removed.

// A link gets the next number when it's added, so a smaller number means an older link.
pub type Serial = Int

// A removed serial keeps its slot for a while, so that the others needn't be moved each time.
type Slot { serial: Serial, is_live: Bool }

pub type Serials { slots: List<Slot>, first_live: Size, size: Size } where size <= slots.size
  claim every later in 0..@slots.size {
    every earlier in 0..later { @slots[earlier].serial < @slots[later].serial }
  }
  claim @first_live == (@slots.find_where(slot => slot.is_live) else @slots.size)
  claim @size == @slots.count(slot => slot.is_live)

  // Removed serials never take up more room than the rest.
  claim @slots.size <= 2 * @size

pub fn Serials.new() -> Serials {
  claim every serial: Serial { not result.has(serial) }

  Serials { slots: [], first_live: 0, size: 0 }
}

pub fn Serials.push(edit self, newest: Serial) {
  proved require @is_below(newest)
  claim every other: Serial { @has(other) == (other == newest or (old self).has(other)) }
  claim every limit: Serial {
    if newest < limit { @is_below(limit) }
  }

  @slots.push(Slot { serial: newest, is_live: true })
  @size += 1
}

pub fn Serials.remove(edit self, serial: Serial) {
  proved require @has(serial)
  claim every other: Serial { @has(other) == (other != serial and (old self).has(other)) }
  claim every limit: Serial {
    if (old self).is_below(limit) { @is_below(limit) }
  }

  at = @slots.partition_point(slot => slot.serial < serial)
  @slots[at].is_live = false
  @size -= 1
  if @slots.size > 2 * @size {
    @slots.retain(slot => slot.is_live)
    @first_live = 0
  } else {
    @first_live += @slots[@first_live..].find_where(slot => slot.is_live)
      else panic("half of the slots are live")
  }
}

pub fn Serials.oldest(self) -> Serial? {
  claim if result is some(oldest) { @has(oldest) }
  claim every other: Serial {
    if @has(other) { result is some(oldest) and oldest <= other }
  }

  @slots.get(@first_live)?.serial
}

pub fn Serials.has_several(self) -> Bool {
  claim result == any one: Serial, other: Serial { one != other and @has(one) and @has(other) }

  spec live = @slots.filter(slot => slot.is_live)
  prove if @size > 1 {
    live[0].serial < live[1].serial and @has(live[0].serial) and @has(live[1].serial)
  }

  @size > 1
}

pub fn Serials.all(self) -> List<Serial> {
  claim every serial: Serial { result.has(serial) == @has(serial) }

  @slots.filter(slot => slot.is_live).map(slot => slot.serial)
}

pub spec fn Serials.has(self, serial: Serial) -> Bool {
  opaque

  any slot in @slots { slot.is_live and slot.serial == serial }
}

// Whether every serial with a slot here, even a removed one, is less than `limit`.
pub spec fn Serials.is_below(self, limit: Serial) -> Bool {
  every slot in @slots { slot.serial < limit }
}

pub proof fn an_empty_queue_has_no_slots(serials: Serials) {
  require every serial: Serial { not serials.has(serial) }
  claim every limit: Serial { serials.is_below(limit) }

  prove serials.oldest() is none
}
