// A set of (offset in the data, id) pairs. Nearly every offset has at most one id, so the first is
// kept in a flat table, and only the others are hashed.

const empty = u32.max_value()

pub type Marks { first: List<u32>, others: Set<(u32, u32)> }

pub fn Marks.new(offsets: Size) -> Marks {
  Marks { first: List.filled(offsets, empty), others: Set() }
}

pub fn Marks.has(self, offset: Int, id: u32) -> Bool {
  @first[offset] == id or (@first[offset] != empty and @others.has((u32(offset), id)))
}

// Returns false if the pair was already there.
pub fn Marks.add(edit self, offset: Int, id: u32) -> Bool {
  require id != empty

  if @first[offset] != empty {
    return @first[offset] != id and @others.add((u32(offset), id))
  }

  @first[offset] = id
  true
}
