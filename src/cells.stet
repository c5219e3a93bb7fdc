// The data is cut into cells of 64 bytes, so that a u64 can hold a mask with a bit for each byte.

pub const cell_size = 64

// A core works through the cells a share at a time.
pub const cells_per_share = 4096

// A byte's position in its cell, or a distance that's less than a cell.
pub type Lane = Int where 0 <= it < cell_size

// Marks the first and last bytes of ranges that don't overlap, within one cell.
pub data Ends { firsts: u64, lasts: u64 }

// There's a spare cell at the end, so that a mask can be laid down at any offset up to `size`.
pub fn count_for(size: Size) -> Int { size / cell_size + 2 }

pub fn has(mask: u64, lane: Lane) -> Bool { (mask >> lane) & 1 == 1 }

pub fn only(lane: Lane) -> u64 { u64(1) << lane }

// The lanes from this one up.
pub fn from(lane: Lane) -> u64 { u64.max_value() <<% lane }

// The lanes up to this one, and itself.
pub fn up_to(lane: Lane) -> u64 { u64.max_value() >> (63 - lane) }

// Returns a cell's mask once every bit has moved to a later byte. `before` is the previous cell's.
pub fn later(before: u64, own: u64, distance: Lane) -> u64 {
  (own <<% distance) | ((before >> 1) >> (63 - distance))
}

// Returns a cell's mask once every bit has moved to an earlier byte. `after` is the next cell's.
pub fn earlier(own: u64, after: u64, distance: Lane) -> u64 {
  (own >> distance) | ((after <<% 1) <<% (63 - distance))
}

pub proof fn later_moves_bits(before: u64, own: u64, distance: Lane, lane: Lane) {
  claim has(later(before, own, distance), lane)
    == if lane >= distance {
      has(own, lane - distance)
    } else {
      has(before, lane + cell_size - distance)
    }
}
