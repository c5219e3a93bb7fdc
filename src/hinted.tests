// What hints do to a game's report and its data.
import ./analysis
import ./assembler
import ./emulator
import ./helpers { analyzed, check_data_and_report, compared, dungeon }
import ./hints
import ./machine

test "hinted fields are swapped and counted, but aren't printed among the layouts" {
  source = "func 0\n load16 r0, [r15+a]\n ret 0\n a:\n u16 1\n u32 2, 3\n u8 65, 66"
  expect check_data_and_report(
    source,
    "0x10000002 u32, 2 times, every 4\n0x1000000a u8, 2 times, every 1",
  ) == "globals\n  0x10000000  u16\n\nno doubts\n\n3 fields to swap, 10 of 12 bytes\n"
}

test "a hinted field ends no guess" {
  source = "func 1\n shl r0, r0, 1\n load16 r0, [r0+a]\n ret 0\n a: zero 8"
  expect analyzed(source, "0x10000004 u8").doubts == [
    "conflict   0x10000004, 2 bytes: u16 at code 0x10, u8 at hint 1",
    "guessed    0x10000000, 8 bytes: nothing limits the array of stride 2 at code 0x10",
  ]
}

test "a hint can't settle a conflict by taking a side" {
  expect analyzed(dungeon, "0x10000048 u32").doubts[0]
    == "conflict   0x10000048, 4 bytes: u32 at code 0x80, u8 at code 0x88, u32 at hint 1"
}

test "hints that disagree with each other, or with themselves, are a conflict" {
  hinted = "0x10000002 u16\n0x10000000 u32\n0x10000000 u16\n0x10000000 u32\n0x10000006 u16, 2 times, every 1"
  expect analyzed("func 0\n ret 0\n zero 9", hinted).doubts == [
    "conflict   0x10000000, 4 bytes: u16 at hint 1, u32 at hint 2, u16 at hint 3",
    "conflict   0x10000006, 3 bytes: u16 at hint 5",
    "untouched  0x10000004, 2 bytes",
  ]
}

const halves = "func 1\n shl r0, r0, 1\n load16 r1, [r0+a]\n"

test "a count may be fewer than the guess, or more" {
  fewer = "{halves} ret 0\n a:\n u16 1, 2\n u8 65, 66"
  expect check_data_and_report(fewer, "count 0x10000000 2").starts_with(
    "globals\n  0x10000000  u16[2], stride 2\n\ndoubts\n  untouched  0x10000004, 2 bytes\n\n"
  )
  more = "{halves} load16 r1, [r15+a+2]\n ret 0\n a:\n u16 1, 2, 3"
  expect check_data_and_report(more, "count 0x10000000 3")
    .contains("u16[3], stride 2\n  0x10000002  u16\n\nno doubts")
}

test "a count is unused unless an array that nothing limits runs forward from there, and fits" {
  source = "{halves} band r0, r0, 6\n load16 r1, [r0+b]\n add r0, r0, c\n call r0, skip\n ret 0\n"
    + "skip: func 1\n ret 0\n a: zero 4\n b: zero 8\n c: zero 4"
  hint = each(
    "0x10000002 1",
    "0x10000004 2",
    "0x1000000c 1",
    "0x10000000 10",
    "0x10000000 0x7fffffffffffffff",
  )
  expect analyzed(source, "count {hint}\n\ncount {hint}").doubts
    == ["unused     hint 1 fits no array", "unused     hint 3 fits no array"]
      + analyzed(source, "").doubts
}

test "a count doesn't shorten a use that the code limits" {
  source = "{halves} band r0, r0, 6\n load16 r1, [r0+a]\n ret 0\n a:\n u16 1, 2, 3, 4\n u8 65, 66"
  expect check_data_and_report(source, "count 0x10000000 2").contains("u16[4], stride 2")
}

test "a count applies however the code gets to the array, and steps along it" {
  walker = each(
    "shl r1, r1, 1\n add r0, r0, r1\n load16 r0, [r0]",
    "again: load16 r1, [r0]\n add r0, r0, 2\n bne r1, r15, again",
    "load16 r1, [r0]\n add r0, r0, 2\n call r0, walk",
    "load16 r1, [r0]\n add r0, r0, 2\n store32 r0, [r15+cursor]\n load32 r0, [r15+cursor]\n call r0, walk",
  )
  source =
    "func 0\n load32 r0, [r15+cursor]\n call r0, walk\n ret 0\n walk: func 2\n {walker}\n ret 0\n"
      + "cursor:\n u32 a\n a:\n u16 1, 2, 3\n u8 65, 66, 67, 68"
  expect check_data_and_report(source, "count 0x10000004 3")
    .contains("doubts\n  untouched  0x1000000a, 4 bytes\n\n")
}

test "hints end a table before its text, and those that are wrong are listed" {
  source = """
    func 0
      load32 r5, [r15+count]
      move r4, 0
    next: mul r0, r4, 8
      add r0, r0, items
      load32 r1, [r0]
      out r1
      load16 r1, [r0+4]
      out r1
      add r4, r4, 1
      blt r4, r5, next
      load32 r1, [r15+gold]
      out r1
      ret 0
    count: u32 3
    items: u16 0, 1000, 10, 20, 0, 1001, 11, 21, 0, 1002, 12, 22
      u8 71, 65, 77, 69, 79, 86, 69, 82
    gold: u32 500
    """
  hinted = """
    ; The items, and the text after them.
    count 0x10000004 3
    count 0x10000024 2
    0x1000000a u16, 3 times, every 8
    0x1000001c u8, 8 times, every 1
    0x10000026 u16
    """
  expect analyzed(source, hinted).report() == """
    globals
      0x10000000  u32
      0x10000004  record1[3], stride 8
      0x10000024  u32

    record1, in 3 places from 0x10000004
      +0    u32
      +4    u16

    doubts
      unused     hint 3 fits no array
      conflict   0x10000024, 4 bytes: u32 at code 0x58, u16 at hint 6

    10 fields to swap, 28 of 40 bytes

    """
}

const clear = "clear: func 2\n add r1, r1, r0\n wipe: store8 r15, [r0]\n add r0, r0, 1\n blt r0, r1, wipe\n ret r0\n"

test "a fill merges no types, and each call returns its own r0" {
  source = "func 0\n move r0, a\n call r3, clear\n move r0, b\n call r4, clear\n"
    + "load32 r1, [r3]\n load16 r1, [r4]\n ret 0\n {clear.replace("func 2", each("func 2", "func 0"))}"
    + "a:\n u32 1\n b:\n u16 2"
  expect check_data_and_report(source, "fill 0x40")
    == "globals\n  0x10000000  u32\n  0x10000004  u16\n\nno doubts\n\n2 fields to swap, 6 of 6 bytes\n"
}

test "a fill's result keeps its index, across a branch too" {
  source = "func 1\n band r0, r0, 1\n mul r0, r0, 4\n add r0, r0, a\n beq r1, r2, on\n on: call r3, clear\n"
    + "load16 r1, [r3]\n ret 0\n clear: func 0\n ret 0\n a:\n u16 1\n u8 65, 66\n u16 2\n u8 67, 68"
  expect check_data_and_report(source, "fill 0x40")
    .starts_with("globals\n  0x10000000  u16[2], stride 4\n")
}

test "a store that fills isn't an access, but its address ends a guess" {
  source = "{halves} store32 r15, [r15+b]\n store32 r15, [r0+a]\n ret 0\n a:\n u16 1, 2\n b:\n u8 65, 66, 67, 68"
  expect check_data_and_report(source, "fill 0x18\nfill 0x20").contains("""
    doubts
      guessed    0x10000000, 4 bytes: nothing limits the array of stride 2 at code 0x10
      untouched  0x10000004, 4 bytes
    """)
}

test "a fill of part of a field isn't listed, and sets its other end on the new machine" {
  game = assembler.assemble(
    "func 0\n store8 r15, [r15+a]\n load32 r1, [r15+a]\n out r1\n ret 0\n a: u32 0x11223344"
  )
  found = compared(game.code, game.data, "fill 0x8")
  expect found.doubts.is_empty()
  expect emulator.run(game.code, game.data, false, 10).outputs == [0x0022_3344]
  expect emulator.run(game.code, found.swaps.convert(game.data), true, 10).outputs == [0x1122_3300]
}

test "damage to a hinted function is still refused" {
  var code = assembler.assemble("func 0\n ret 0\n {clear}").code
  given = hints.parse("fill 0x10", code, 0)
  code[0x18] = 0xee
  expect analysis.infer(code, 0, hints: given) fails machine.Damaged { offset: 0x18, .. }
}
