// Remembers some of the latest keys, so that work that's been done can usually be skipped.

const slot_bits = 9
pub const slot_count = 1 << slot_bits

// No key has a second half of 0, which marks an empty slot.
pub type Recent { keys: [(u64, u64); slot_count] }

pub fn Recent.new() -> Recent { Recent { keys: [(u64(0), u64(0)); slot_count] } }

pub inline fn slot_of(first: u64, second: u64) -> Int {
  mixed = (first *% 0x9e37_79b9_7f4a_7c15).rotate_left(32) ^ second
  Int((mixed *% 0xd6e8_feb8_6659_fd93) >> (64 - slot_bits))
}

// Returns false only if this key has been added before.
pub inline fn Recent.add(edit self, first: u64, second: u64) -> Bool {
  require second != 0

  former = replace(edit @keys[slot_of(first, second)], (first, second))
  (former.0 ^ first) | (former.1 ^ second) != 0
}

// Makes half of a key.
pub inline fn pair(high: u32, low: u32) -> u64 { (u64(high) << 32) | u64(low) }

test "a key is new unless it's been added, and isn't new twice in a row" (keys: List<(u64, u8)>) {
  var recent = Recent.new(), model = Set<(u64, u8)>()
  for (first, second) in keys {
    is_new = model.add((first, second))
    expect recent.add(first, pair(1, second)) or not is_new
    expect not recent.add(first, pair(1, second))
  }
}
