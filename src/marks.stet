// A set of (offset in the data, id) pairs. An id's offsets are usually those of one table, and if
// that's known in advance they take a flag each. Otherwise they take a mask for each cell. Nearly
// every cell then has just one id, so only the others are hashed.
import ./cells { cell_size }

// `count` evenly spaced offsets, whose flags begin at `slot`.
pub type Grid {
  first: u32 = 0,
  // The stride is an odd number times 2^shift, and this is that number's inverse modulo 2^32.
  inverse: u32 = 1,
  shift: u8 = 0,
  count: u32 = 0,
  slot: u32 = 0,
}

// Multiplying by the inverse divides the multiples of the stride, and takes every other number past
// them.
inline fn Grid.index_of(self, offset: u32) -> u32 {
  ((offset -% @first) *% @inverse).rotate_right(@shift)
}

pub inline fn Grid.has(self, offset: u32) -> Bool { @index_of(offset) < @count }

inline fn Grid.slot_of(self, offset: Int) -> u32? {
  if @has(u32(offset)) { @slot + @index_of(u32(offset)) } else { none }
}

// An owner is an id plus 1, so that a table of zeros is empty.
type Cell { owner: u64 = 0, mask: u64 = 0 }

pub type Marks {
  grids: List<Grid> = [],  // By id.
  flags: List<Bool> = [],
  room: Int,               // How many more bytes of data the grids may cover.
  first: List<Cell> = [],  // It has `cell_count` items once there's a mark that isn't on a grid.
  cell_count: Size,
  others: Map<(u32, u32), u64> = Map(),
}

pub fn Marks.new(data_size: Size) -> Marks {
  Marks { room: 2 * data_size, cell_count: cells.count_for(data_size) }
}

// Says where an id that has no marks yet is likely to have them. Returns false if there's no room.
pub fn Marks.add_grid(
  edit self,
  id: u32,
  first: Size,
  stride: Size,
  count: Size,
) -> ignorable Bool {
  require stride > 0

  if count * stride > @room { return false }
  @room -= count * stride
  shift = stride.trailing_zeros()
  odd = u32(stride >> shift)

  // Each of Newton's steps doubles the number of bits that are right, starting from 3.
  var inverse = odd
  for _ in 0..4 { inverse = inverse *% (2 -% odd *% inverse) }

  @grids.grow_to(id + 1, Grid {})
  @grids[id] = Grid {
    first: u32(first),
    inverse,
    shift: u8(shift),
    count: u32(count),
    slot: u32(@flags.size),
  }

  @flags.grow_by(count, false)
  true
}

pub fn Marks.grid(self, id: u32) -> Grid { @grids.get(id) else Grid {} }

pub inline fn Marks.has(self, offset: Int, id: u32) -> Bool {
  if @grid(id).slot_of(offset) is some(slot) { @flags[slot] } else { @has_off_grid(offset, id) }
}

fn Marks.has_off_grid(self, offset: Size, id: u32) -> Bool {
  cell = @first.get(offset / cell_size) else return false
  if cell.owner == 0 or cell.owner == u64(id) + 1 {
    return cells.has(cell.mask, offset % cell_size)
  }

  cells.has(@others.get((u32(offset / cell_size), id)) else 0, offset % cell_size)
}

// Returns false if the pair was already there.
pub inline fn Marks.add(edit self, offset: Int, id: u32) -> Bool {
  if @grid(id).slot_of(offset) is some(slot) {
    not replace(edit @flags[slot], true)
  } else {
    @add_off_grid(offset, id)
  }
}

// Adds evenly spaced offsets until one is already there, and returns how many it added.
pub fn Marks.add_while_new(edit self, id: u32, first: Size, stride: Size, count: Size) -> Int {
  grid = @grid(id)
  if grid.slot_of(first) is some(low)
      and grid.slot_of(first + (count - 1) * stride) is some(high)
      and high == low + count - 1 {
    edit flags = @flags[low..low + count]
    added = flags.find(true) else count
    flags[..added].fill(true)
    return added
  }

  for added in 0..count {
    if not @add(first + added * stride, id) { return added }
  }

  count
}

fn Marks.add_off_grid(edit self, offset: Size, id: u32) -> Bool {
  if @first.is_empty() { @first = List.filled(@cell_count, Cell {}) }
  (index, owner) = (offset / cell_size, u64(id) + 1)
  if @first[index].owner == 0 { @first[index].owner = owner }
  edit mask = if @first[index].owner == owner {
    @first[index].mask
  } else {
    @others.get_or_insert((u32(index), id), 0)
  }

  is_new = not cells.has(mask, offset % cell_size)
  mask |= cells.only(offset % cell_size)
  is_new
}
