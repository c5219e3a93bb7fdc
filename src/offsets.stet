// A set of offsets in the data. It has a bit for each, but only in the pages that have any.
import ./cells { cell_size }

const cells_per_page = 16
const page_size = cells_per_page * cell_size

// `pages` says where each page's masks begin. The empty pages all share the first ones.
pub type Offsets { pages: List<u32>, masks: List<u64> }

pub fn Offsets.new(data_size: Size) -> Offsets {
  Offsets {
    pages: List.filled(data_size / page_size + 1, u32(0)),
    masks: List.filled(cells_per_page, u64(0)),
  }
}

fn Offsets.slot(self, offset: Size) -> Int {
  @pages[offset / page_size] + offset % page_size / cell_size
}

pub fn Offsets.has(self, offset: Size) -> Bool {
  cells.has(@masks[@slot(offset)], offset % cell_size)
}

pub inline fn Offsets.add(edit self, offset: Size) {
  if @pages[offset / page_size] == 0 {
    @pages[offset / page_size] = u32(@masks.size)
    @masks.grow_by(cells_per_page, 0)
  }

  @masks[@slot(offset)] |= cells.only(offset % cell_size)
}

pub fn Offsets.count_in(self, from: Size, to: Size) -> Int {
  var count = 0, at = from
  while at < to {
    size = if @pages[at / page_size] == 0 { page_size } else { cell_size }
    end = min((at | (size - 1)) + 1, to)
    mask = @masks[@slot(at)]
    if mask != 0 {
      count += (mask & cells.from(at % cell_size) & cells.up_to((end - 1) % cell_size)).count_ones()
    }

    at = end
  }

  count
}

type Offset = Int where 0 <= it <= 3 * page_size

test "it acts as a set" (added: List<Offset>, from: Offset, to: Offset) {
  var offsets = Offsets.new(3 * page_size)
  for offset in added { offsets.add(offset) }

  expect offsets.has(from) == added.has(from) and added.all(offset => offsets.has(offset))
  expect offsets.count_in(from, to) == Set.of(added).count(offset => from <= offset < to)
}
