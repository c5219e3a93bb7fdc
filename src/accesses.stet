// Records where the code reads and writes the data, and decides which fields it agrees on.
import parallel
import ./cells { cell_size, cells_per_share, earlier, later }

// The size of a load or a store, in bytes.
pub type Width = Int where it == 1 or it == 2 or it == 4

// Where the accesses of each width start, within one cell.
pub data Starts { byte: u64 = 0, half: u64 = 0, word: u64 = 0 }

pub fn Starts.of_width(self, width: Int) -> u64 {
  if width == 1 { @byte } else if width == 2 { @half } else if width == 4 { @word } else { 0 }
}

pub spec fn Starts.has(self, lane: cells.Lane, width: Int) -> Bool {
  cells.has(@of_width(width), lane)
}

pub fn Starts.add(edit self, lane: cells.Lane, width: Width) {
  match width {
    1 => @byte |= cells.only(lane)
    2 => @half |= cells.only(lane)
    else => @word |= cells.only(lane)
  }
}

// Adds those of `other` that are in these lanes.
pub inline fn Starts.add_all(edit self, other: Starts, lanes: u64) {
  @byte |= other.byte & lanes
  @half |= other.half & lanes
  @word |= other.word & lanes
}

// Moves every access to an earlier byte. `after` is the next cell.
pub inline fn Starts.earlier(self, after: Starts, distance: cells.Lane) -> Starts {
  Starts {
    byte: earlier(@byte, after.byte, distance),
    half: earlier(@half, after.half, distance),
    word: earlier(@word, after.word, distance),
  }
}

pub fn Starts.all(self) -> u64 { @byte | @half | @word }

// The bytes that are in an access, and aren't its first. `before` is the previous cell.
fn Starts.inside(self, before: Starts) -> u64 {
  later(before.half | before.word, @half | @word, 1)
    | later(before.word, @word, 2)
    | later(before.word, @word, 3)
}

// The accesses that start with another, or inside one.
inline fn Starts.overlapping(self, before: Starts) -> u64 {
  (@all() & @inside(before)) | (@byte & @half) | ((@byte | @half) & @word)
}

pub type Accesses { pub readonly size: Size, pub readonly starts: List<Starts> }
  where starts.size == cells.count_for(size)
  // No access runs past the end of the data.
  claim every at in 0..@starts.size * cell_size, width in 1..=4 {
    if @is_known(at, width) { at + width <= @size }
  }

pub type Verdict = agreed | conflicting | untouched

pub fn Accesses.new(size: Size) -> Accesses {
  claim result.size == size
  claim every at: Int, width: Int { not result.is_known(at, width) }

  Accesses { size, starts: List.filled(cells.count_for(size), Starts {}) }
}

pub fn Accesses.of(size: Size, take starts: List<Starts>) -> Accesses {
  require starts.size == cells.count_for(size)
  require every at in max(size - 3, 0)..starts.size * cell_size, width in 1..=4 {
    if cells.has(starts[at / cell_size].of_width(width), at % cell_size) { at + width <= size }
  }

  Accesses { size, starts }
}

pub fn Accesses.starts_in(self, cell: Int) -> Starts { @starts.get(cell) else Starts {} }

// Whether an access of this width starts at this offset.
pub fn Accesses.is_known(self, at: Int, width: Int) -> Bool {
  at >= 0 and cells.has(@starts_in(at / cell_size).of_width(width), at % cell_size)
}

pub fn Accesses.note(edit self, at: Size, width: Width) {
  require at + width <= @size

  claim @size == old @size
  claim every i: Int, w: Int {
    @is_known(i, w) == ((old self).is_known(i, w) or (i == at and w == width))
  }

  @starts[at / cell_size].add(at % cell_size, width)
}

// The spec's rule: the field is accessed, and any access that shares a byte with it has the same
// position and width.
//
// Keep claims about this proved. A `tested claim` only samples `i` and `w`, so it misses a rival
// access and takes a conflict for agreement. stet then shrinks that "failing case", and drops it.
pub spec fn Accesses.all_agree_on(self, at: Int, width: Int) -> Bool {
  @is_known(at, width) and every i: Int, w: Int {
    if @is_known(i, w) and i < at + width and at < i + w { i == at and w == width }
  }
}

// Returns the width of the field that starts here, if every access agrees on it.
pub fn Accesses.agreed_width(self, at: Size) -> Width? {
  claim if result is some(width) { @all_agree_on(at, width) }
  claim every width: Int {
    if @all_agree_on(at, width) { result is some(w) and w == width }
  }

  width: Width = if @is_known(at, 4) { 4 } else if @is_known(at, 2) { 2 } else { 1 }
  if @count_covering(at) != 1 or not @is_known(at, width) { return none }
  if width >= 2 and @count_covering(at + 1) != 1 { return none }
  if width == 4 and (@count_covering(at + 2) != 1 or @count_covering(at + 3) != 1) { return none }
  width
}

// Whether an access has bytes on both sides of this offset.
pub fn Accesses.is_cut_at(self, at: Int) -> Bool {
  claim result == any i: Int, w: Int { @is_known(i, w) and i < at < i + w }

  at > 0
    and (@is_known(at - 1, 2)
      or @is_known(at - 1, 4)
      or @is_known(at - 2, 4)
      or @is_known(at - 3, 4))
}

// Counts the different accesses that include this byte.
fn Accesses.count_covering(self, at: Int) -> Int {
  require 0 <= at <= 1 << 57

  Int(@is_known(at, 1))
    + Int(@is_known(at, 2))
    + Int(@is_known(at - 1, 2))
    + Int(@is_known(at, 4))
    + Int(@is_known(at - 1, 4))
    + Int(@is_known(at - 2, 4))
    + Int(@is_known(at - 3, 4))
}

pub spec fn Accesses.is_touched(self, at: Int) -> Bool {
  any i: Int, w: Int { @is_known(i, w) and i <= at < i + w }
}

pub spec fn Accesses.is_in_agreed_field(self, at: Int) -> Bool {
  any i: Int, w: Int { @all_agree_on(i, w) and i <= at < i + w }
}

pub fn Accesses.verdict(self, at: Size) -> Verdict {
  claim (result is :untouched) == not @is_touched(at)
  claim (result is :agreed) == @is_in_agreed_field(at)

  if @count_covering(at) == 0 { return :untouched }
  for start in max(at - 3, 0)..=at {
    if @agreed_width(start) is some(width) and at < start + width { return :agreed }
  }

  :conflicting
}

spec fn Accesses.is_start(self, at: Int) -> Bool {
  @is_known(at, 1) or @is_known(at, 2) or @is_known(at, 4)
}

spec fn Accesses.is_inside(self, at: Int) -> Bool {
  @is_known(at - 1, 2) or @is_known(at - 1, 4) or @is_known(at - 2, 4) or @is_known(at - 3, 4)
}

proof fn inside_mask_is_exact(known: Accesses, cell: Size, lane: cells.Lane) {
  claim cells.has(known.starts_in(cell).inside(known.starts_in(cell - 1)), lane)
    == known.is_inside(cell * cell_size + lane)
}

// Returns where the fields start that every access agrees on, for a whole cell at once.
pub inline fn Accesses.agreed_in(self, cell: Size) -> Starts {
  (own, next) = (@starts_in(cell), @starts_in(cell + 1).all())
  free = ~own.inside(@starts_in(cell - 1))
  free_for_two = free & ~earlier(own.all(), next, 1)
  free_for_four = free_for_two & ~earlier(own.all(), next, 2) & ~earlier(own.all(), next, 3)
  Starts {
    byte: own.byte & ~(own.half | own.word) & free,
    half: own.half & ~(own.byte | own.word) & free_for_two,
    word: own.word & ~(own.byte | own.half) & free_for_four,
  }
}

proof fn agreed_mask_is_exact(known: Accesses, cell: Size, lane: cells.Lane) {
  require cell < known.starts.size

  claim every width: Int {
    known.agreed_in(cell).has(lane, width) == known.all_agree_on(cell * cell_size + lane, width)
  }

  at = cell * cell_size + lane
  (own, next, agreed) =
    (known.starts_in(cell).all(), known.starts_in(cell + 1).all(), known.agreed_in(cell))
  inside_mask_is_exact(known, cell, lane)
  prove cells.has(earlier(own, next, 1), lane) == known.is_start(at + 1)
  prove cells.has(earlier(own, next, 2), lane) == known.is_start(at + 2)
  prove cells.has(earlier(own, next, 3), lane) == known.is_start(at + 3)
  (byte, half, word) = (known.is_known(at, 1), known.is_known(at, 2), known.is_known(at, 4))
  free = not known.is_inside(at)

  // An access is agreed on if it starts alone, inside no other, and no other starts inside it.
  prove agreed.has(lane, 1) == (byte and not half and not word and free)
  prove agreed.has(lane, 2)
    == (half and not byte and not word and free and not known.is_start(at + 1))

  // A word has three more bytes to keep clear.
  prove agreed.has(lane, 4)
    == (word
      and not byte
      and not half
      and free
      and not (known.is_start(at + 1) or known.is_start(at + 2) or known.is_start(at + 3)))
}

pub fn Accesses.untouched_in(self, cell: Size) -> u64 {
  (own, rest) = (@starts_in(cell), @size - cell * cell_size)
  beyond = if rest >= cell_size { u64(0) } else { cells.from(max(rest, 0)) }
  ~(own.all() | own.inside(@starts_in(cell - 1)) | beyond)
}

pub proof fn untouched_mask_is_exact(known: Accesses, cell: Size, lane: cells.Lane) {
  require cell < known.starts.size

  spec at = cell * cell_size + lane
  claim cells.has(known.untouched_in(cell), lane) == (at < known.size and not known.is_touched(at))

  inside_mask_is_exact(known, cell, lane)
  prove known.is_touched(at) == (known.is_start(at) or known.is_inside(at))
}

pub fn Accesses.conflicting_in(self, cell: Size) -> u64 {
  before = if cell == 0 { Starts {} } else { @disputed_in(cell - 1) }
  own = @disputed_in(cell)
  own.all() | own.inside(before)
}

spec fn Accesses.is_disputed(self, at: Int, width: Int) -> Bool {
  @is_known(at, width) and not @all_agree_on(at, width)
}

proof fn disputed_mask_is_exact(known: Accesses, cell: Size, lane: cells.Lane) {
  require cell < known.starts.size

  spec at = cell * cell_size + lane
  claim known.disputed_in(cell).has(lane, 1) == known.is_disputed(at, 1)
  claim known.disputed_in(cell).has(lane, 2) == known.is_disputed(at, 2)
  claim known.disputed_in(cell).has(lane, 4) == known.is_disputed(at, 4)

  agreed_mask_is_exact(known, cell, lane)
}

pub proof fn conflicting_mask_is_exact(known: Accesses, cell: Size, lane: cells.Lane) {
  require cell < known.starts.size

  spec at = cell * cell_size + lane
  claim cells.has(known.conflicting_in(cell), lane)
    == (known.is_touched(at) and not known.is_in_agreed_field(at))

  (before, own) =
    (if cell == 0 { Starts {} } else { known.disputed_in(cell - 1) }, known.disputed_in(cell))
  starts = known.is_disputed(at, 1) or known.is_disputed(at, 2) or known.is_disputed(at, 4)
  inside = known.is_disputed(at - 1, 2)
    or known.is_disputed(at - 1, 4)
    or known.is_disputed(at - 2, 4)
    or known.is_disputed(at - 3, 4)

  // A byte is conflicting exactly when it's in a disputed access.
  prove (starts or inside) == (known.is_touched(at) and not known.is_in_agreed_field(at))
  prove cells.has(own.all(), lane) == starts by { disputed_mask_is_exact(known, cell, lane) }
  prove every back in 1..=3 {
    cells.has(later(before.half, own.half, back), lane) == known.is_disputed(at - back, 2)
      and cells.has(later(before.word, own.word, back), lane) == known.is_disputed(at - back, 4)
  } by {
    if lane >= back { disputed_mask_is_exact(known, cell, lane - back) }
    if lane < back and cell > 0 {
      disputed_mask_is_exact(known, cell - 1, lane + cell_size - back)
    }

    cells.later_moves_bits(before.word, own.word, back, lane)
  }

  prove cells.has(own.inside(before), lane) == inside by { inside_by_parts(before, own, lane) }
  prove cells.has(known.conflicting_in(cell), lane) == (starts or inside)
}

proof fn inside_by_parts(before: Starts, own: Starts, lane: cells.Lane) {
  claim cells.has(own.inside(before), lane)
    == (cells.has(later(before.half, own.half, 1), lane)
      or cells.has(later(before.word, own.word, 1), lane)
      or cells.has(later(before.word, own.word, 2), lane)
      or cells.has(later(before.word, own.word, 3), lane))
}

// Returns just the accesses that all the others agree with.
pub fn Accesses.agreed(self) -> Accesses {
  claim result.size == @size
  claim every at: Int, width: Int { result.is_known(at, width) == @all_agree_on(at, width) }

  starts = parallel.filled_by(@starts.size, cell => @agreed_in(cell))
  prove every at in 0..starts.size * cell_size {
    every width: Int {
      starts[at / cell_size].has(at % cell_size, width) == @all_agree_on(at, width)
    }
  } by {
    agreed_mask_is_exact(self, at / cell_size, at % cell_size)
  }

  Accesses { size: @size, starts }
}

// Whether an access starts here with another, or inside one.
spec fn Accesses.overlaps_at(self, at: Int) -> Bool {
  (@is_start(at) and @is_inside(at))
    or Int(@is_known(at, 1)) + Int(@is_known(at, 2)) + Int(@is_known(at, 4)) > 1
}

spec fn Accesses.is_clear(self, cell: Size) -> Bool {
  @starts_in(cell).overlapping(@starts_in(cell - 1)) == 0
}

proof fn clear_cell_has_no_overlap(known: Accesses, cell: Size, lane: cells.Lane) {
  require known.is_clear(cell)

  claim not known.overlaps_at(cell * cell_size + lane)

  inside_mask_is_exact(known, cell, lane)
  prove not cells.has(known.starts_in(cell).overlapping(known.starts_in(cell - 1)), lane)
}

pub fn Accesses.has_conflict(self) -> Bool {
  claim result or every at: Int, width: Int {
    if @is_known(at, width) { @all_agree_on(at, width) }
  }

  shares = parallel.filled_by(@starts.size.ceil_div(cells_per_share), share => {
    @has_conflict_in(share * cells_per_share, min((share + 1) * cells_per_share, @starts.size))
  })

  if shares.has(true) { return true }
  prove every cell in 0..@starts.size { not shares[cell / cells_per_share] and @is_clear(cell) }
  prove every at in 0..@size { not @overlaps_at(at) } by {
    clear_cell_has_no_overlap(self, at / cell_size, at % cell_size)
  }

  false
}

fn Accesses.has_conflict_in(self, from: Size, to: Size) -> Bool {
  require from <= to <= @starts.size

  claim result or every cell in from..to { @is_clear(cell) }

  var disputed = u64(0), before = @starts_in(from - 1)
  for cell in from..to {
    invariant before == @starts_in(cell - 1)
    invariant disputed != 0 or every done in from..cell { @is_clear(done) }

    disputed |= @starts[cell].overlapping(before)
    before = @starts[cell]
  }

  disputed != 0
}

inline fn Accesses.disputed_in(self, cell: Size) -> Starts {
  (own, agreed) = (@starts_in(cell), @agreed_in(cell))
  Starts {
    byte: own.byte ^ agreed.byte,
    half: own.half ^ agreed.half,
    word: own.word ^ agreed.word,
  }
}
