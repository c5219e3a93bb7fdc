// Groups the constant addresses that the code indexes into tables, so that `i * 8 + (monsters+4)`
// can be read as `(i * 8 + monsters) + 4`.
import ./span
import ./sums { Address, Sum }
import ./value { Value }

pub data Use {
  stride: Int,  // That of the outermost array.
  address: Address,
  factor: i32? = none,  // That of the outermost index. A pointer that steps has none.
  end: u32? = none,     // A constant address that a pointer is compared with as it steps.
}

// An address, as its table's start and the offset of a field. `base` is the start's own base.
type Split { base: u32, field: i32 }

pub type Tables {
  starts: List<Use> = [],  // In order of stride, and then of address.
  // How to split an address that's added to an index of this factor, or none if its uses disagree.
  // Unlike a stride, a factor is the same on every pass through a loop.
  early: Map<(Address, i32), Split?> = Map(),
  records: Map<u32, u32> = Map(),  // For each constant that's a field's address, its record's.
}

pub fn Tables.new() -> Tables { Tables {} }

// Returns none if every use already names its table's start.
pub fn group(take uses: List<Use>) -> Tables? {
  // Of two ways to write a start, the plain constant comes first.
  uses.sort_by(use => (use.stride, use.address.offset, use.address.offset != use.address.base))
  var tables = Tables {}
  for use in uses {
    if not (tables.starts.last() is some(start) and start.holds(use)) { tables.starts.push(use) }
  }

  if uses.all(use => tables.split(use) is none) { return none }
  for use in uses {
    (address, split) = (use.address, tables.split(use))
    if split is some(Split { field, .. }) { tables.add_records(use, field) }
    edit agreed = tables.early.get_or_insert((address, use.factor else continue), split)
    if agreed != split { agreed = none }
  }

  tables
}

// Notes the constants in a use that are addresses of its field.
fn Tables.add_records(edit self, use: Use, field: i32) {
  address = use.address
  if address.base == address.offset { @records[address.base] = u32(address.offset - field) }
  if use.end is some(end) and end >= field and (end - address.offset) % use.stride == 0 {
    @records[end] = u32(end - Int(field))
  }
}

fn Use.holds(self, other: Use) -> Bool {
  @stride == other.stride and 0 <= other.address.offset - @address.offset < @stride
}

// Returns none if the use is already written as a start.
fn Tables.split(self, use: Use) -> Split? {
  after = @starts.partition_point(
    start => (start.stride, start.address.offset) <= (use.stride, use.address.offset)
  )
  start = try @starts.get(after - 1)
  if not start.holds(use) { return none }
  field = i32(use.address.offset - start.address.offset)
  if field == 0 and use.address.base == start.address.base { return none }
  Split { base: start.address.base, field }
}

// Returns the object that a constant address names. For a field, that's its record.
pub fn Tables.named_by(self, offset: u32) -> u32 { @records.get(offset) else offset }

// Splits a sum that has just been worked out into one that indexes its table's start, and a field's
// offset. From here on, branches and inner indexes treat it as if the code had done that.
pub fn Tables.split_sum(self, sum: Sum) -> (Sum, i32)? {
  if @early.is_empty() { return none }
  address = try sum.address()
  for factor in sum.address_factors() {
    if @early.get((address, factor)) is some(some(split)) {
      return (sum.rebased(split.base, split.field), split.field)
    }
  }

  none
}

// Does the same for a pointer into the outermost array, when it's used. That's the first chance for
// one that steps.
pub fn Tables.locate(self, pointer: Value, use: Use) -> Value {
  split = @split(use) else return pointer
  distance = i32(Int(use.address.base) - split.base)
  Value {
    base: :global(split.base),
    span: pointer.span.plus(span.exactly(distance)),
    inset: (pointer.inset + split.field).floor_mod(use.stride),
  }
}
