// A table is sealed if its records have only fields, and their pointers lead only to the records of
// sealed tables. Whatever order those are found in, they lead to nothing else. So a hopeful attempt
// takes them all as placed from the start, and checks at the end that this changed nothing.
part of placement

// One core notes the accesses to this many cells at a time.
const cells_per_band = 4096

type Table {
  run: Run,
  // The accesses from the first record's start, for at least a cell beyond its end.
  pattern: List<Starts>,
  targets: List<TypeId>,
  counted: Int = 0,  // How many of the records a counted array has reached.
}

fn Table.end(self) -> Int { @run.offset_of(@run.count) }

// Each run has the grid of its type.
fn Placement.seal(edit self, take runs: List<Run>) {
  runs.sort_by_int(run => run.first)
  var end = 0
  runs.retain(run => run.first >= replace(edit end, max(end, run.offset_of(run.count))))

  (types, data, placed) = (@types, @data, @placed)
  var tables = List<Table>()
  for table in parallel.map(runs, run => table_of(run, types, data, placed)) {
    tables.push(table else continue)
  }

  @sealed = closed(tables)
  for index, table in @sealed {
    @sealed_by_type[table.run.element] = index
    Run { element, first, stride, count, .. } = table.run
    _ = @placed.add_while_new(u32(element), first, stride, count)
    @whereabouts[Int(element)] = Whereabouts { count: u32(count), first: u32(first) }
  }
}

// Returns none unless each record holds its own fields, and each pointer is null or on a grid.
fn table_of(run: Run, types: Types, data: [u8], placed: Marks) -> Table? {
  if not types.is_dereferenced(run.element) { return none }
  var table = Table {
    run,
    pattern: List.filled(cells.count_for(run.stride), Starts {}),
    targets: [],
  }

  for (member, link) in types.members(run.element) {
    :field(offset, width) = member else return none
    if not 0 <= offset <= run.stride - width { return none }
    var at = offset
    while at < table.pattern.size * cell_size {
      table.pattern[at / cell_size].add(at % cell_size, width)
      at += run.stride
    }

    if not types.is_dereferenced(link.child) { continue }
    target = types.root(link.child)
    column = data[run.first + offset..table.end()]
    if not leads_only_to(column, run.stride, placed.grid(u32(target))) { return none }
    table.targets.push(target)
  }

  table
}

// Whether a pointer is null can't be predicted, so this doesn't branch on that.
fn leads_only_to(column: [u8], stride: Size, grid: Grid) -> Bool {
  var misses = u32(0), at: Size = 0
  while at + 4 <= column.size {
    address = column.load_be32(at)
    misses |= address & (u32(Int(grid.has(address -% data_start))) -% 1)
    at += stride
  }

  misses == 0
}

// Leaves out each table that leads, however indirectly, to a type that has none.
fn closed(take tables: List<Table>) -> List<Table> {
  var kept = Set.of(tables.map(table => table.run.element))
  var sources = Map<TypeId, List<TypeId>>(), open = List<TypeId>()
  for table in tables {
    if not table.targets.all(target => kept.has(target)) { open.push(table.run.element) }
  }

  if open.is_empty() { return tables }
  for table in tables {
    for target in table.targets { sources.get_or_insert(target, []).push(table.run.element) }
  }

  while open.pop() is some(element) {
    kept.swap_remove(element)
    open.append(sources.swap_remove(element) else [])
  }

  tables.into_filtered(table => kept.has(table.run.element))
}

// Returns the sealed table that begins as this run does.
fn Placement.sealed_at(self, run: Run) -> Int? {
  index = try @sealed_by_type.get(@types.root(run.element))
  if @sealed[index].run.first == run.first and @sealed[index].run.stride == run.stride {
    index
  } else {
    none
  }
}

// Returns true if a counted run has nothing to place.
fn Placement.count_sealed(edit self, run: Run) -> Bool {
  edit table = @sealed[@sealed_at(run) else return false]
  table.counted = max(table.counted, run.count)
  run.count <= table.run.count
}

// Takes a new guess over its sealed table at once, if nothing else starts there.
fn Placement.guess_sealed(edit self, index: Int) {
  guess = @guessing.all[index]
  table = @sealed[@sealed_at(guess.run) else return]
  (second, last) = (table.run.offset_of(1), table.end() - table.run.stride)
  if @has_room(guess, last) and @starts.count_in(second, table.end()) == 0 {
    @guessing.all[index].run.count += @guessing.covered.add_while_new(
      guess.kind,
      second,
      table.run.stride,
      table.run.count - 1,
    )
  }
}

// Sealing hides which records a pointer reached first, and so which would stop a guess. It also
// assumes that they're all reached. Returns true if neither mattered.
fn Placement.is_sealing_sound(self) -> Bool {
  var is_reached = @sealed.map(table => table.counted >= table.run.count)
  for guess in @guessing.all {
    run = guess.run
    last = run.offset_of(run.count - 1)
    (low, high) = if run.stride > 0 {
      (run.first + run.stride, last + guess.reach)
    } else {
      (last, run.first + 1)
    }

    if run.count == 1 { continue }
    for index in @sealed.partition_point(table => table.end() <= low)..@sealed.size {
      table = @sealed[index]
      if table.run.first >= high { break }
      if @sealed_at(run) != index { return false }
      if not is_reached[index] and run.count >= table.run.count {
        is_reached[index] = @starts.count_in(low, table.end()) == 0
      }
    }
  }

  not is_reached.has(false)
}

// Notes the accesses to the sealed records. Returns false if two 32-bit fields are in one place.
fn Placement.note_sealed(edit self) -> Bool {
  var starts = replace(edit @accesses, Accesses.new(0)).into_starts()
  var shared = List.filled(starts.size.ceil_div(cells_per_band), u64(0))
  tables = @sealed[..]
  parallel.each_index(shared.size, band => {
    edit own = starts.chunk_up_to(band, cells_per_band)
    low = band * cells_per_band * cell_size
    for table in tables[tables.partition_point(each => each.end() <= low)..] {
      if table.run.first >= low + own.size * cell_size { break }
      shared[band] |= table.note(low, edit own)
    }
  })

  @accesses = Accesses.of(@data.size, starts)
  shared.all(mask => mask == 0)
}

// Notes the accesses in the band of cells at `low`. Returns 0 unless a word was already there.
simd fn Table.note(self, low: Size, edit band: [Starts]) -> u64 {
  (from, to) = (max(@run.first - low, 0), min(@end() - low, band.size * cell_size))
  (first, last, step) = (from / cell_size, (to - 1) / cell_size, cell_size % @run.stride)
  var shared = u64(0), lanes = cells.from(from % cell_size)
  var phase: Size = (low + first * cell_size - @run.first).floor_mod(@run.stride)
  for cell in first..=last {
    if cell == last { lanes &= u64.max_value() >> (63 - (to - 1) % cell_size) }
    own = @pattern[phase / cell_size].earlier(@pattern[phase / cell_size + 1], phase % cell_size)
    shared |= band[cell].add_all(own, lanes)
    lanes = cells.from(0)
    phase = if phase + step >= @run.stride { phase + step - @run.stride } else { phase + step }
  }

  shared
}
