// Finds the uses of an array that were put in the wrong element.
//
// An offset such as the 6 in `[r2+6]` doesn't show how much of it is a record's header, so elements
// are taken to start at whole strides. After a header, such an element may hold the end of
// `points[i]` and the start of `points[i + 1]`. The second would then get the first's longer limit.
import ./span { Span }
import ./types { TypeId, Types }
import ./value { Value }

// What an indexed or stepping pointer reaches, in the type that it leads from.
pub data Column { holder: TypeId, base: u64, offsets: Span, inset: Int }

fn Column.element(self) -> Int { @offsets.anchor - @inset }

// The insets to use in place of a pointer's own, by its base's key, offsets and inset.
pub type Corrections { insets: Map<(u64, Span, Int), Int> = Map() }

pub fn Corrections.new() -> Corrections { Corrections {} }

pub fn Corrections.is_empty(self) -> Bool { @insets.is_empty() }

pub inline fn Corrections.apply(self, pointer: Value) -> Value {
  if @is_empty() { return pointer }
  inset = @insets.get((pointer.base.key(), pointer.span, pointer.inset)) else return pointer
  Value { ..pointer, inset }
}

// Whether any array has several limits, and starts after another of the same stride. In most games
// none does, and the columns aren't worth keeping.
pub fn may_need_corrections(types: Types) -> Bool {
  types.has_any(members => {
    // Each array is also a member with a count of 1.
    if members.count(((member, _)) => member is :array(..)) < 5 { return false }
    var limited = members.filter_map(((member, _)) => {
      :array(offset, stride, count) = member else return none
      if count == 1 { none } else { (stride, offset) }
    })

    limited.sort()
    limited.chunks_by(((stride, _)) => stride).any(alike => {
      later = alike.filter(array => array != alike[0])
      Set.of(later).size < later.size
    })
  })
}

// Columns of one stride that overlap are one array, whose records start at the lowest.
pub fn corrections(take columns: List<Column>, types: Types) -> Corrections {
  columns.retain(column => column.offsets.low() is not none)
  for edit column in columns { column.holder = types.root(column.holder) }

  columns.sort_by(column => (Int(column.holder), column.offsets.stride, column.offsets.anchor))
  var found = Corrections {}, from = 0, end = 0
  for index, column in columns {
    is_apart = (column.holder, column.offsets.stride)
        != (columns[from].holder, columns[from].offsets.stride)
      or column.offsets.anchor > end
    if is_apart { found.add_array(columns[replace(edit from, index)..index]) }
    last = column.offsets.high() else column.offsets.anchor + column.offsets.stride
    end = if from == index { last } else { max(end, last) }
  }

  found.add_array(columns[from..])
  found
}

// Parts an element where the next record starts, if what follows has a lower limit.
fn Corrections.add_array(edit self, array: [Column]) {
  lowest = (array.first() else return).offsets
  for element, sharing in array.group_by(column => column.element()) {
    inset = (lowest.anchor - element).floor_mod(lowest.stride)
    own = sharing[..sharing.partition_point(column => column.inset < inset)]
    next = sharing[own.size..]
    if longest(next) >= longest(own) { continue }
    for column in next {
      @insets[(column.base, column.offsets, column.inset)] = column.inset - inset
    }
  }
}

fn longest(columns: [Column]) -> Int {
  columns.map(column => column.offsets.count() else Int.max_value()).max() else 0
}
