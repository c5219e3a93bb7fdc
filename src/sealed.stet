// A table is sealed if its records have only fields, and their pointers lead only to the records of
// sealed tables. Whatever order those are found in, they lead to nothing else. So a hopeful attempt
// takes them all as placed from the start, and checks at the end that this changed nothing.
part of placement

// The pointers are read a column at a time, so this much of a table is fetched ahead.
const prefetched = 1 << 14

type Table {
  run: Run,
  // The accesses from the first record's start, for at least a cell beyond its end.
  pattern: List<Starts>,
  targets: List<TypeId>,
  counted: Int = 0,  // How many of the records a counted array has reached.
}

fn Table.end(self) -> Int { @run.offset_of(@run.count) }

// Each run has the grid of its type.
fn Placement.seal(edit self, take runs: List<Run>) {
  runs.sort_by_int(run => run.first)
  var end = 0
  runs.retain(run => run.first >= replace(edit end, max(end, run.offset_of(run.count))))

  (types, data, placed) = (@types, @data, @placed)
  var tables = List<Table>()
  for table in parallel.map(runs, run => table_of(run, types, data, placed)) {
    tables.push(table else continue)
  }

  @sealed = closed(tables)
  @noted = accesses_to(@sealed, @data.size)
  for index, table in @sealed {
    @sealed_by_type[table.run.element] = index
    Run { element, first, stride, count, .. } = table.run
    _ = @placed.add_while_new(u32(element), first, stride, count)
    @whereabouts[Int(element)] = Whereabouts { count: u32(count), first: u32(first) }
  }
}

// Returns none unless each record holds its own fields, and each pointer is null or on a grid.
fn table_of(run: Run, types: Types, data: [u8], placed: Marks) -> Table? {
  if not types.is_dereferenced(run.element) { return none }
  var table = Table {
    run,
    pattern: List.filled(cells.count_for(run.stride), Starts {}),
    targets: [],
  }

  for at in run.first..min(table.end(), run.first + prefetched) by cell_size { data.prefetch(at) }

  for (member, link) in types.members(run.element) {
    :field(offset, width) = member else return none
    if not 0 <= offset <= run.stride - width { return none }
    var at = offset
    while at < table.pattern.size * cell_size {
      table.pattern[at / cell_size].add(at % cell_size, width)
      at += run.stride
    }

    if not types.is_dereferenced(link.child) { continue }
    target = types.root(link.child)
    column = data[run.first + offset..table.end()]
    if not leads_only_to(column, run.stride, placed.grid(u32(target))) { return none }
    table.targets.push(target)
  }

  table
}

// Whether a pointer is null can't be predicted, so this doesn't branch on that.
fn leads_only_to(column: [u8], stride: Size, grid: Grid) -> Bool {
  var misses = u32(0), at: Size = 0
  while at + 4 <= column.size {
    address = column.load_be32(at)
    misses |= address & (u32(Int(grid.has(address -% data_start))) -% 1)
    at += stride
  }

  misses == 0
}

// Leaves out each table that leads, however indirectly, to a type that has none.
fn closed(take tables: List<Table>) -> List<Table> {
  var kept = Set.of(tables.map(table => table.run.element))
  var sources = Map<TypeId, List<TypeId>>(), open = List<TypeId>()
  for table in tables {
    if not table.targets.all(target => kept.has(target)) { open.push(table.run.element) }
  }

  if open.is_empty() { return tables }
  for table in tables {
    for target in table.targets { sources.get_or_insert(target, []).push(table.run.element) }
  }

  while open.pop() is some(element) {
    kept.swap_remove(element)
    open.append(sources.swap_remove(element) else [])
  }

  tables.into_filtered(table => kept.has(table.run.element))
}

// Returns the sealed table that begins as this run does.
fn Placement.sealed_at(self, run: Run) -> Int? {
  index = try @sealed_by_type.get(@types.root(run.element))
  if @sealed[index].run.first == run.first and @sealed[index].run.stride == run.stride {
    index
  } else {
    none
  }
}

// Returns true if a counted run has nothing to place.
fn Placement.count_sealed(edit self, run: Run) -> Bool {
  edit table = @sealed[@sealed_at(run) else return false]
  table.counted = max(table.counted, run.count)
  run.count <= table.run.count
}

// Takes a new guess over its sealed table at once, if nothing else starts there.
fn Placement.guess_sealed(edit self, index: Int) {
  guess = @guessing.all[index]
  table = @sealed[@sealed_at(guess.run) else return]
  (second, last) = (table.run.offset_of(1), table.end() - table.run.stride)
  if @has_room(guess, last) and @starts.count_in(second, table.end()) == 0 {
    @guessing.all[index].run.count += @guessing.covered.add_while_new(
      guess.kind,
      second,
      table.run.stride,
      table.run.count - 1,
    )
  }
}

// Sealing hides which records a pointer reached first, and so which would stop a guess. It also
// assumes that they're all reached. Returns true if neither mattered.
fn Placement.is_sealing_sound(self) -> Bool {
  var is_reached = @sealed.map(table => table.counted >= table.run.count)
  for guess in @guessing.all {
    run = guess.run
    last = run.offset_of(run.count - 1)
    (low, high) = if run.stride > 0 {
      (run.first + run.stride, last + guess.reach)
    } else {
      (last, run.first + 1)
    }

    if run.count == 1 { continue }
    for index in @sealed.partition_point(table => table.end() <= low)..@sealed.size {
      table = @sealed[index]
      if table.run.first >= high { break }
      if @sealed_at(run) != index { return false }
      if not is_reached[index] and run.count >= table.run.count {
        is_reached[index] = @starts.count_in(low, table.end()) == 0
      }
    }
  }

  not is_reached.has(false)
}

fn accesses_to(tables: [Table], data_size: Size) -> Accesses {
  var starts = List.filled(cells.count_for(data_size), Starts {})
  starts.parallel_chunks(cells_per_share, (first, edit share) => {
    // Reading fresh memory before writing it would take a second page fault.
    share.fill(Starts {})
    low = first * cell_size
    for table in tables[tables.partition_point(each => each.end() <= low)..] {
      if table.run.first >= low + share.size * cell_size { break }
      table.note(low, edit share)
    }
  })

  Accesses.of(data_size, starts)
}

// Notes the accesses in the share of cells at `low`.
simd fn Table.note(self, low: Size, edit share: [Starts]) {
  (from, to) = (Size(max(@run.first - low, 0)), Size(min(@end() - low, share.size * cell_size) - 1))
  (first, last, stride, pattern) = (from / cell_size, to / cell_size, @run.stride, @pattern[..])
  step = cell_size % stride
  var lanes = cells.from(from % cell_size)
  var phase: Size = (low + first * cell_size - @run.first).floor_mod(stride)
  for cell in first..=last {
    if cell == last { lanes &= cells.up_to(to % cell_size) }
    share[cell].add_all(
      pattern[phase / cell_size].earlier(pattern[phase / cell_size + 1], phase % cell_size),
      lanes,
    )
    lanes = cells.from(0)
    phase = phase + step - stride * Int(phase + step >= stride)
  }
}
