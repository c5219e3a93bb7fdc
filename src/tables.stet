// Groups the constant addresses that the code indexes into tables, so that `i * 8 + (monsters+4)`
// can be read as `(i * 8 + monsters) + 4`.
import ./span
import ./sums { Address, Sum }
import ./value { Value }

pub data Use {
  stride: Int,  // That of the outermost array.
  address: Address,
  factor: i32? = none,  // That of the outermost index. A pointer that steps has none.
  end: u32? = none,     // A constant address that a pointer is compared with as it steps.
}

// An address, as its table's start and the offset of a field. `base` is the start's own base.
pub type Split { base: u32, field: i32 }

pub type Tables {
  starts: List<Use> = [],  // In order of stride, and then of address.
  // How to split an address that's added to an index of this factor, or none if its uses disagree.
  // Unlike a stride, a factor is the same on every pass through a loop.
  early: Map<(Address, i32), Split?> = Map(),
  records: Map<u32, u32> = Map(),  // For each constant that's a field's address, its record's.
  // Whether one table's start can be split again, as a field of a table with another stride.
  pub readonly is_chained: Bool = false,
}

pub fn Tables.new() -> Tables { Tables {} }

// Which of the tables' lookups will be used, since they take a while to prepare.
pub data Needs { splits_early: Bool, named_by: Bool }

// Returns none if every use already names its table's start.
pub fn group(take uses: List<Use>, needs: Needs) -> Tables? {
  // Of two ways to write a start, the plain constant comes first.
  uses.sort_by_int(use => use.address.offset * 2 + Int(use.address.offset != use.address.base))
  uses.sort_by_int(use => use.stride)

  // Tables can only be chained if one factor gives two strides.
  is_early_needed =
    needs.splits_early or uses.any(use => use.factor is some(factor) and factor != use.stride)
  var tables = Tables {}, has_fields = false
  for use in uses {
    if not (tables.starts.last() is some(start) and start.holds(use.stride, use.address)) {
      tables.starts.push(use)
    }

    split = split_from(tables.starts[tables.starts.size - 1].address, use.address)
    if split is some(Split { field, .. }) {
      if needs.named_by { tables.add_records(use, field) }
      has_fields = true
    }

    if not is_early_needed { continue }
    edit agreed = tables.early.get_or_insert((use.address, use.factor else continue), split)
    if agreed != split { agreed = none }
  }

  tables.is_chained = tables.early.any(((address, factor), agreed) => {
    split = agreed else return false
    tables.splits_early(Address { base: split.base, offset: address.offset - split.field }, factor)
  })

  if has_fields { tables } else { none }
}

// Notes the constants in a use that are addresses of its field.
fn Tables.add_records(edit self, use: Use, field: i32) {
  address = use.address
  if address.base == address.offset { @records[address.base] = u32(address.offset - field) }
  if use.end is some(end) and end >= field and (end - address.offset) % use.stride == 0 {
    @records[end] = u32(end - Int(field))
  }
}

fn Use.holds(self, stride: Int, address: Address) -> Bool {
  @stride == stride and 0 <= address.offset - @address.offset < @stride
}

// Returns none if `other` is already written as this start.
fn split_from(start: Address, other: Address) -> Split? {
  if other == start {
    none
  } else {
    Split { base: start.base, field: i32(other.offset - start.offset) }
  }
}

// Returns none unless the address is a field of a table with this stride. `latest` is where the
// last search ended, which is usually the right table again.
pub inline fn Tables.split(self, stride: Int, address: Address, edit latest: Int) -> Split? {
  if not (@starts.get(latest)?.holds(stride, address) else false) {
    latest = @starts.partition_point(
      start => (start.stride, start.address.offset) <= (stride, address.offset)
    ) - 1
  }

  start = try @starts.get(latest)
  if start.holds(stride, address) { split_from(start.address, address) } else { none }
}

pub fn Tables.splits_early(self, address: Address, factor: i32) -> Bool {
  @early.get((address, factor)) is some(some(_))
}

// Returns the object that a constant address names. For a field, that's its record.
pub fn Tables.named_by(self, offset: u32) -> u32 { @records.get(offset) else offset }

// Splits a sum that has just been worked out into one that indexes its table's start, and a field's
// offset. From here on, branches and inner indexes treat it as if the code had done that.
pub fn Tables.split_sum(self, sum: Sum) -> (Sum, i32)? {
  if @early.is_empty() { return none }
  address = try sum.address()
  var first: Split? = none
  sum.each_address_factor(factor => {
    if first is none and @early.get((address, factor)) is some(agreed) { first = agreed }
  })

  split = try first
  (sum.rebased(split.base, split.field), split.field)
}

// Does the same for a pointer into the outermost array, when it's used. That's the first chance for
// one that steps.
pub inline fn Split.locate(self, pointer: Value) -> Value {
  :global(written) = pointer.base else panic("only a constant address is split")
  (inset, stride) = (pointer.inset + @field, pointer.span.stride)
  Value {
    base: :global(@base),
    span: pointer.span.plus(span.exactly(Int(written) - @base)),
    inset: if inset < stride { inset } else { inset % stride },
  }
}
