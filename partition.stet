// Which identifiers share a row. This module knows nothing of links, and is the only one that can
// change a row.

import ./counters { next_number }
import ./links { Identifier }

type RowId = Int

// An identifier that isn't stored counts as being in a row by itself.
pub type Partition {
  row_of: Map<Identifier, RowId>,
  cells: Map<RowId, Map<Text, Identifier>>,  // Each row's identifiers, by their system.
  next_row: RowId,
}
  claim every identifier, row in @row_of {
    @cells.get(row) is some(cells) and cells.get(identifier.system) == identifier
  }

  claim every row, cells in @cells {
    every system, identifier in cells {
      identifier.system == system and @row_of.get(identifier) == row
    }
  }

  claim every row, cells in @cells { row < @next_row and cells.size > 0 }

  // This isn't claimed of every value, since `join` stores each side before it moves one.
  claim every pub method {
    if (old self).stores_only_joined() { @stores_only_joined() }
  }

pub fn Partition.new() -> Partition {
  claim result.stores_only_joined()
  claim every one: Identifier, other: Identifier {
    result.is_together(one, other) == (one == other)
  }

  Partition { row_of: Map(), cells: Map(), next_row: 0 }
}

// Whether two identifiers are in the same row.
pub fn Partition.is_together(self, one: Identifier, other: Identifier) -> Bool {
  one == other or (@row_of.get(one) is some(row) and @row_of.get(other) == row)
}

// Returns what an identifier's row holds for a system.
pub fn Partition.counterpart(self, identifier: Identifier, system: Str) -> Identifier? {
  claim every other: Identifier {
    (result == other) == (other.system == system and @is_together(identifier, other))
  }

  if identifier.system == system { return identifier }
  row = try @row_of.get(identifier)
  @cells[row].get(system)
}

// Returns all of an identifier's row, in no particular order.
pub fn Partition.members(self, identifier: Identifier) -> List<Identifier> {
  claim every other: Identifier { result.has(other) == @is_together(identifier, other) }
  claim result.all_distinct(member => member.system)

  row = @row_of.get(identifier) else return [identifier]
  @cells[row].values()
}

// Returns one identifier from each row that has more than one, in no particular order.
pub fn Partition.representatives(self) -> List<Identifier> {
  claim every later in 0..result.size {
    every earlier in 0..later { not @is_together(result[earlier], result[later]) }
  }

  claim every one: Identifier, other: Identifier {
    if one != other and @is_together(one, other) {
      any chosen in result { @is_together(chosen, one) }
    }
  }

  claim if @stores_only_joined() {
    every chosen in result { @has_company(chosen) }
  }

  var chosen = List<Identifier>()
  for at in 0..@cells.size {
    invariant chosen.size == at
    invariant every done, identifier in chosen { @row_of.get(identifier) == @cells.key_at(done) }

    chosen.push(@cells.value_at(at).value_at(0))
  }

  chosen
}

pub fn Partition.systems(self) -> Set<Text> {
  claim if @stores_only_joined() {
    every system: Text {
      result.has(system)
        == any identifier: Identifier { identifier.system == system and @has_company(identifier) }
    }
  }

  var systems = Set<Text>()
  for identifier, _ in @row_of { systems.add(identifier.system) }
  systems
}

// Whether two rows can't be joined. Unlike `clashes`, it copies nothing and stops at the first.
pub fn Partition.has_clash(self, one: Identifier, other: Identifier) -> Bool {
  claim result == @would_clash(one, other)

  if @is_together(one, other) { return false }
  if @row_size(one) < @row_size(other) {
    @shares_a_system(one, other)
  } else {
    @shares_a_system(other, one)
  }
}

fn Partition.shares_a_system(self, shorter: Identifier, longer: Identifier) -> Bool {
  claim result == any left: Identifier, right: Identifier {
    left.system == right.system and @is_together(shorter, left) and @is_together(longer, right)
  }

  row = @row_of.get(shorter) else return @has_system(longer, shorter.system)
  @cells[row].any((system, _) => @has_system(longer, system))
}

fn Partition.has_system(self, identifier: Identifier, system: Str) -> Bool {
  claim result
    == any other: Identifier { other.system == system and @is_together(identifier, other) }

  identifier.system == system or (@row_of.get(identifier) is some(row) and @cells[row].has(system))
}

// Returns the pairs that keep the rows of `one` and `other` from being joined, sorted by system.
pub fn Partition.clashes(
  self,
  one: Identifier,
  other: Identifier,
) -> List<(Identifier, Identifier)> {
  claim every pair in result { @is_clash(one, other, pair.0, pair.1) }
  claim every left: Identifier, right: Identifier {
    if @is_clash(one, other, left, right) { result.has((left, right)) }
  }

  claim result.is_empty() == not @would_clash(one, other)
  claim every at in 1..result.size { result[at - 1].0.system < result[at].0.system }

  if @is_together(one, other) { return [] }

  // Only a system that's in the shorter row can clash.
  shorter = @members(if @row_size(one) < @row_size(other) { one } else { other })
  var pairs = shorter.filter_map(member => @clash_in(member.system, one, other))
  prove pairs.all_distinct(pair => pair.0.system)
  pairs.sort_by(pair => pair.0.system[..])
  prove pairs.all_distinct(pair => pair.0.system)
  pairs
}

fn Partition.clash_in(
  self,
  system: Str,
  one: Identifier,
  other: Identifier,
) -> (Identifier, Identifier)? {
  claim if result is some(pair) {
    pair.0.system == system and @is_clash(one, other, pair.0, pair.1)
  }

  claim every left: Identifier, right: Identifier {
    if left.system == system and @is_clash(one, other, left, right) { result == (left, right) }
  }

  left = try @counterpart(one, system)
  right = try @counterpart(other, system)
  if left == right { none } else { (left, right) }
}

// Makes one row out of two.
pub fn Partition.join(edit self, one: Identifier, other: Identifier) {
  proved require not @would_clash(one, other)
  claim is_joined(old self, self, one, other)

  // Moving the shorter row means that no identifier is moved more than log n times.
  claim before Partition.move_row(_, from, to) {
    (old self).members(from).size <= (old self).members(to).size
  }

  if @is_together(one, other) { return }
  if @row_size(one) < @row_size(other) { @move_row(one, other) } else { @move_row(other, one) }
}

fn Partition.row_size(self, identifier: Identifier) -> Size {
  claim result == @members(identifier).size

  row = @row_of.get(identifier) else return 1
  @cells[row].size
}

fn Partition.move_row(edit self, from: Identifier, to: Identifier) {
  proved require not @would_clash(from, to) and not @is_together(from, to)
  claim is_joined(old self, self, from, to)
  claim every other, _ in @row_of { (old @row_of).has(other) or other == from or other == to }

  // Nothing moves but the row of `from`.
  claim every other, row in old @row_of {
    (old self).is_together(from, other) or @row_of.get(other) == row
  }

  source = @store(from)
  target = @store(to)
  prove every system, _ in @cells[source] { not @cells[target].has(system) }
  moving = @cells.swap_remove(source) else panic("a stored identifier's row has cells")
  add_cells(edit @cells[target], moving)
  set_row(edit @row_of, moving, target)
}

fn add_cells(edit cells: Map<Text, Identifier>, added: Map<Text, Identifier>) {
  claim every system: Text {
    cells.get(system) == if added.has(system) { added.get(system) } else { (old cells).get(system) }
  }

  claim cells.size >= old cells.size

  for system, identifier in added { cells[system] = identifier }
}

fn set_row(edit row_of: Map<Identifier, RowId>, cells: Map<Text, Identifier>, row: RowId) {
  proved require every system, identifier in cells { identifier.system == system }
  claim every identifier: Identifier {
    if cells.get(identifier.system) == identifier {
      row_of.get(identifier) == row
    } else {
      row_of.get(identifier) == (old row_of).get(identifier)
    }
  }

  for _, moved in cells {
    invariant every identifier: Identifier {
      if cells.get(identifier.system) == identifier and not _rest.has(identifier.system) {
        row_of.get(identifier) == row
      } else {
        row_of.get(identifier) == (old row_of).get(identifier)
      }
    }

    row_of[moved] = row
  }
}

// Returns an identifier's row, which is made now if it wasn't stored.
fn Partition.store(edit self, identifier: Identifier) -> RowId {
  claim @row_of.get(identifier) == result
  claim every other, row in old @row_of { @row_of.get(other) == row }
  claim every other, _ in @row_of { (old @row_of).has(other) or other == identifier }
  claim every one: Identifier, other: Identifier {
    @is_together(one, other) == (old self).is_together(one, other)
  }

  if @row_of.get(identifier) is some(row) { return row }
  row = @next_row
  @next_row = next_number(row)
  var cells = Map<Text, Identifier>()
  cells[identifier.system] = identifier
  @cells[row] = cells
  @row_of[identifier] = row
  row
}

// Leaves each identifier of a row in a row by itself.
pub fn Partition.dissolve(edit self, identifier: Identifier) {
  claim every one: Identifier, other: Identifier {
    @is_together(one, other)
      == (one == other
        or ((old self).is_together(one, other) and not (old self).is_together(identifier, one)))
  }

  row = @row_of.get(identifier) else return
  cells = @cells.swap_remove(row) else panic("a stored identifier's row has cells")
  for _, member in cells { @row_of.swap_remove(member) }
}

pub spec fn Partition.row_set(self, identifier: Identifier) -> SpecSet<Identifier> {
  claim every other: Identifier { result.has(other) == @is_together(identifier, other) }

  SpecSet.of(@row_of.keys()).filter(other => @is_together(identifier, other)).with_key(identifier)
}

// Whether an identifier's row has another one in it.
pub spec fn Partition.has_company(self, identifier: Identifier) -> Bool {
  any other: Identifier { other != identifier and @is_together(identifier, other) }
}

pub spec fn Partition.stores_only_joined(self) -> Bool {
  every identifier, _ in @row_of { @has_company(identifier) }
}

// Whether `after` is `before` with the rows of `one` and `other` joined, and no other change.
pub spec fn is_joined(
  before: Partition,
  after: Partition,
  one: Identifier,
  other: Identifier,
) -> Bool {
  every left: Identifier, right: Identifier {
    after.is_together(left, right)
      == (before.is_together(left, right)
        or (before.is_together(one, left) and before.is_together(other, right))
        or (before.is_together(other, left) and before.is_together(one, right)))
  }
}

// Whether two identifiers share a row once `to` has taken the place of `from`.
pub spec fn Partition.is_together_after_rename(
  self,
  one: Identifier,
  other: Identifier,
  from: Identifier,
  to: Identifier,
) -> Bool {
  if one == from or other == from { return one == other }
  @is_together(one, other)
    or (@is_together(from, one) and @is_together(to, other))
    or (@is_together(to, one) and @is_together(from, other))
}

// Whether two identifiers of one system are all that keeps their rows from being joined.
pub spec fn Partition.is_only_clash(self, one: Identifier, other: Identifier) -> Bool {
  one != other and one.system == other.system and every left: Identifier, right: Identifier {
    if @is_clash(one, other, left, right) { left == one }
  }
}

// Whether `left` and `right` are two identifiers of one system, in the rows of `one` and `other`.
pub spec fn Partition.is_clash(
  self,
  one: Identifier,
  other: Identifier,
  left: Identifier,
  right: Identifier,
) -> Bool {
  left != right
    and left.system == right.system
    and @is_together(one, left)
    and @is_together(other, right)
}

pub spec fn Partition.would_clash(self, one: Identifier, other: Identifier) -> Bool {
  any left: Identifier, right: Identifier { @is_clash(one, other, left, right) }
}
