// Finds the tables that the code names, since most of a game's data is usually their records.
//
// If those records have only fields, a hopeful attempt just flags each one and follows its
// pointers. Their accesses are noted at the end, on every core.
part of placement

// A shorter table isn't worth preparing for.
const fewest_records = 3

// The work on one core at a time covers this many cells.
const cells_per_band = 4096

type Pointer { offset: u32, target: TypeId, grid: Grid }

type Table {
  run: Run,
  slot: Size,             // Where its records' flags begin.
  pattern: List<Starts>,  // The accesses to a record that starts a cell.
  pointers: List<Pointer>,
}

// Where a record's pointer leads. It's followed once the tasks are back at this depth.
type Target { offset: u32, type_id: TypeId, depth: Size }

type Records { tables: List<Table> = [], by_type: List<u32?> = [], targets: List<Target> = [] }

inline fn Records.next_target(edit self, depth: Size) -> Target? {
  if (try @targets.last()).depth == depth { @targets.pop() } else { none }
}

// Gives each type of element a grid for the longest table that it seems to have.
fn Placement.expect_tables(edit self) {
  var longest = Map<TypeId, Run>()
  for (offset, id) in @globals {
    for (member, link) in @types.members(id) {
      :array(inset, stride, limit) = member else continue
      (element, first) = (@types.root(link.child), offset + inset)
      count = @likely_count(first, stride, limit)
      if count >= fewest_records and count > (longest.get(element)?.count else 0) {
        longest[element] = Run { element, parent: none, first, stride, count, site: link.site }
      }
    }
  }

  longest.retain((element, run) => @placed.add_grid(u32(element), run.first, run.stride, run.count))
  @records.by_type = List.filled(@types.count(), none)
  for element, run in longest {
    if @attempt is :careful {
      @outermost.add_grid(u32(element), run.first, run.stride, run.count)
    } else if @table_of(run) is some(table) {
      @records.by_type[Int(element)] = u32(@records.tables.size)
      @records.tables.push(table)
    }
  }
}

// Returns none unless the elements have only fields, each within its own element.
fn Placement.table_of(self, run: Run) -> Table? {
  var pattern = List<Starts>(), pointers = List<Pointer>()
  for (member, link) in @types.members(run.element) {
    :field(offset, width) = member else return none
    if not 0 <= offset <= run.stride - width { return none }
    pattern.grow_to(offset / cell_size + 1, Starts {})
    pattern[offset / cell_size].add(offset % cell_size, width)
    if @types.is_dereferenced(link.child) {
      target = @types.root(link.child)
      pointers.push(Pointer { offset: u32(offset), target, grid: @placed.grid(u32(target)) })
    }
  }

  Table { run, slot: @placed.grid(u32(run.element)).slot, pattern, pointers }
}

// Returns how many whole elements a forward array probably has. This affects only the speed.
fn Placement.likely_count(self, first: Int, stride: Int, limit: Int?) -> Int {
  if stride <= 0 or not 0 <= first <= @data.size { return 0 }
  if limit is some(count) { return min(count, (@data.size - first) / stride) }
  next = @globals.get(@globals.partition_point(((offset, _)) => offset < first + stride))
  ((if next is some((offset, _)) { Int(offset) } else { @data.size }) - first) / stride
}

// Returns the table that has a record of this type here.
inline fn Placement.table_at(self, root: TypeId, offset: u32) -> u32? {
  table = try @records.by_type[Int(root)]
  if @placed.grid(u32(root)).slot_of(offset) == 0 { none } else { table }
}

// Whether the pointer is null or leads to a record that's known. Which of those it is can't be
// predicted, so this has no branch.
inline fn Pointer.is_settled(self, address: u32, flags: [Bool]) -> Bool {
  (address == 0) | flags[@grid.slot_of(address -% data_start)]
}

fn Placement.follow_pointers(edit self, table: u32, record: u32) {
  for pointer in @records.tables[table].pointers {
    at = record + pointer.offset
    if pointer.is_settled(@data.load_be32(at), @placed.flags) { continue }
    if @target_of(at) is some(offset) {
      @data.prefetch(offset)
      @records.targets.push(Target { offset, type_id: pointer.target, depth: @types.task_depth() })
    } else {
      @strays.push(at)
    }
  }
}

// Adds a run's elements from the last, as far as one that may lead to more work. Returns how many
// are left.
fn Placement.add_last_elements(edit self, run: Run) -> Int {
  (root, last) = (@types.root(run.element), u32(run.offset_of(run.count - 1)))
  var left = run.count
  if @table_at(root, last) is some(index)
      and @table_at(root, u32(run.first)) is not none
      and @records.tables[index].run.stride == run.stride
      and @guessing.stopped.is_empty() {
    left = count_unsettled(@data, run, @records.tables[index].pointers, @placed.flags)
    slot = Int(@placed.grid(u32(root)).slot_of(u32(run.first)))
    edit flags = @placed.flags[slot + left..slot + run.count]
    added = flags.count(flag => not flag)
    flags.fill(true)
    if added > 0 { @count_places(root, u32(added), u32(run.offset_of(left))) }
    if left == 0 { return 0 }
  }

  @add_element(run, left - 1)
  left - 1
}

// Counts a run's records up to the last that has a pointer to follow.
fn count_unsettled(data: [u8], run: Run, pointers: [Pointer], flags: [Bool]) -> Int {
  if pointers.is_empty() { return 0 }
  var record = run.offset_of(run.count)
  for index in reverse 0..run.count {
    record -= run.stride
    data.prefetch(record - 1024)
    for pointer in pointers {
      if not pointer.is_settled(data.load_be32(record + pointer.offset), flags) { return index + 1 }
    }
  }

  0
}

// Notes the accesses to every flagged record. Returns false if two 32-bit fields are in one place.
fn Placement.note_records(edit self) -> Bool {
  (tables, flags) = (@records.tables[..], @placed.flags[..])
  var bands = List.filled(cells.count_for(@data.size).ceil_div(cells_per_band), List<Int>())
  for index, table in tables {
    band_size = cells_per_band * cell_size
    for band in table.run.first / band_size..=table.run.offset_of(table.run.count) / band_size {
      bands[band].push(index)
    }
  }

  var starts = replace(edit @accesses, Accesses.new(0)).into_starts()
  var shared = List.filled(bands.size, u64(0))
  parallel.each_index(bands.size, band => {
    edit own = starts.chunk_up_to(band, cells_per_band)
    for index in bands[band] {
      shared[band] |= tables[index].note(flags, band * cells_per_band, edit own)
    }
  })

  @accesses = Accesses.of(@data.size, starts)
  shared.all(mask => mask == 0)
}

// Notes the accesses that start in a band of cells. Returns 0 unless a word was already there.
simd fn Table.note(self, flags: [Bool], first_cell: Size, edit band: [Starts]) -> u64 {
  (first, stride) = (@run.first - first_cell * cell_size, @run.stride)
  (low, high) =
    (max(-first, 0) / stride, min((band.size * cell_size - first).ceil_div(stride), @run.count))
  var shared = u64(0)
  for position, own in @pattern {
    var at = first + low * stride + position * cell_size
    for is_placed in flags[@slot + low..@slot + high] {
      (cell, lane) = (at >> 6, at & 63)
      at += stride
      if not is_placed { continue }
      if edit band.get(cell) is some(known) { shared |= known.add_all(own.later(Starts {}, lane)) }
      if edit band.get(cell + 1) is some(known) {
        shared |= known.add_all(Starts {}.later(own, lane))
      }
    }
  }

  shared
}
