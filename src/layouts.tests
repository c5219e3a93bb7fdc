import random
import ./helpers { analyzed, dungeon, with_placement }

test "the example's layouts" {
  expect with_placement(dungeon, describe) == """
    globals
      0x10000000  record1[3], stride 12
      0x10000024  record1
      0x10000040  u16[?], stride 2
      0x10000048  u32
      0x1000004b  u8

    record1, in 4 places from 0x10000000
      +0    u32
      +4    u16
      +6    u8
      +8    pointer to record2

    record2, in 2 places from 0x10000030
      +0    pointer to record2
      +4    u16

    """
}

test "a cursor that's null, and an array that's both counted and indexed freely" {
  source = """
    func 1
      load8 r1, [r0+table]
      band r0, r0, 3
      load8 r1, [r0+table]
      load32 r0, [r15+cursor]
      load16 r1, [r0-2]
      add r0, r0, 6
      store32 r0, [r15+cursor]
      ret 0
    table: zero 4
    cursor: u32 0
    """
  expect with_placement(source, describe) == """
    globals
      0x10000000  u8[4 or more], stride 1
      0x10000004  pointer to record1

    record1, not found in the data
      -2    u16
      +6    another record1, stride 6

    """
}

test "a limit that's beyond the data isn't printed as the array's length" {
  source =
    "func 1\n band r0, r0, 63\n shl r0, r0, 1\n load16 r0, [r0+table]\n ret 0\n table: zero 8"
  expect with_placement(source, describe) == "globals\n  0x10000000  u16[?], stride 2\n"
}

test "an array's length is printed just if it isn't guessed" (seed: u64) {
  var rng = random.new(seed)
  (count, stride, first) = (rng.between(2, 12), rng.between(1, 4), rng.below(8))
  address = each("move r1, table", "load32 r1, [r15+pointer]")
  source = "func 1\n move r1, {count}\n bge r0, r1, done\n mul r0, r0, {stride}\n {address}\n"
    + "add r1, r1, {first}\n add r0, r0, r1\n load8 r0, [r0]\n done: ret 0\n"
    + "pointer: u32 table\n table: zero {first + rng.between(1, 24)}"
  found = analyzed(source)
  is_guessed = found.doubts.any(line => line.starts_with("guessed"))
  expect found.layouts.contains("u8[{if is_guessed { "?" } else { "{count}" }}], stride {stride}")
}
