// Hand-written games that work out an index in several steps.
import ./helpers { analyzed, check_data_and_report, doubt_kinds }

// Runs the lines with r4 counting from 0 to 2.
fn counted(lines: [Str]) -> Text {
  "func 0\n move r4, 0\n move r5, 3\n next:\n {lines.join("\n")}\n"
    + "add r4, r4, 1\n blt r4, r5, next\n ret 0\n"
}

// Three records, each with these numbers and then a name of 8 letters.
fn records(numbers: Str) -> Text {
  "table:\n" + "{numbers}\n u8 65, 66, 67, 68, 69, 70, 71, 48\n".repeat(3)
}

test "shifting and adding gives the record's size" {
  code = counted(["shl r0, r4, 1", "add r0, r0, r4", "shl r0, r0, 2", "load32 r1, [r0+table]"])
  expect check_data_and_report(code + records("u32 1000")) == """
    globals
      0x10000000  u32[3], stride 12

    doubts
      untouched  0x10000004, 8 bytes, 3 times, every 12

    3 fields to swap, 12 of 36 bytes

    """
}

test "subtracting doesn't reach before the table" {
  code = counted(["shl r0, r4, 4", "shl r1, r4, 2", "sub r0, r0, r1", "load32 r1, [r0+table]"])
  expect check_data_and_report(code + "u8 84, 73, 84, 76, 69, 32, 48, 49\n" + records("u32 1000"))
    == """
      globals
        0x10000008  u32[3], stride 12

      doubts
        untouched  0x10000000, 8 bytes, 4 times, every 12

      3 fields to swap, 12 of 44 bytes

      """
}

test "an index that's added to itself is doubled" {
  source = """
    func 0
      move r4, 0
      move r5, 3
    next:
      add r0, r4, r4
      load16 r1, [r0+table]
      out r1
      add r4, r4, 1
      blt r4, r5, next
      move r0, 1
      call r1, note
      out r1
      ret 0
    note: func 1
      add r0, r0, r0
      load16 r1, [r0+notes]
      ret r1
    table:
      u16 1, 2, 3
    notes:
      u16 440, 494, 523, 587
    """
  expect check_data_and_report(source) == """
    globals
      0x10000000  u16[3], stride 2
      0x10000006  u16[?], stride 2

    doubts
      guessed    0x10000006, 8 bytes: nothing limits the array of stride 2 at code 0x70

    7 fields to swap, 14 of 14 bytes

    """
}

// Runs the lines with r4 counting from 0 to 2, and within that r6 from 0 to 1.
fn counted_twice(lines: [Str]) -> Text {
  counted([
    "move r6, 0\n move r7, 2\n inner:",
    lines.join("\n"),
    "add r6, r6, 1\n blt r6, r7, inner",
  ])
}

const pairs_report = """
  globals
    0x10000000  record1[3], stride 12

  record1, in 3 places from 0x10000000
    +0    u16[2], stride 2

  doubts
    untouched  0x10000004, 8 bytes, 3 times, every 12

  6 fields to swap, 12 of 36 bytes

  """

test "two indexes that are added before the table's address keep their own strides" {
  code =
    counted_twice(["mul r0, r4, 12", "shl r1, r6, 1", "add r0, r0, r1", "load16 r1, [r0+table]"])
  expect check_data_and_report(code + records("u16 1000, 2000")) == pairs_report
}

test "a check that comes between the steps limits the index" {
  source = """
    func 1
      shl r1, r0, 1
      add r1, r1, r0
      move r2, 2
      bge r0, r2, done
      shl r1, r1, 2
      load32 r1, [r1+table]
    done: ret 0
    table:
      u32 1000
      u8 65, 66, 67, 68, 69, 70, 71, 48
      u32 1001
      u8 65, 66, 67, 68, 69, 70, 71, 49, 65, 66, 67, 68
    """
  expect check_data_and_report(source).contains("u32[2], stride 12")
}

test "paths that choose different fields of a record leave the rest of it alone" {
  choice = "beq r4, r9, both\n add r0, r0, 2\n both:"
  last = counted(["mul r0, r4, 12", choice, "load16 r1, [r0+table]"])
  first = counted(["mul r0, r4, 12\n add r0, r0, table", choice, "load16 r1, [r0]"])
  expect check_data_and_report(each(first, last) + records("u16 1000, 2000")) == pairs_report
}

fn kinds_with_table(code: Str) -> List<Text> { doubt_kinds("{code} table: zero 8192") }

const use_r0 = "load16 r1, [r0+table]"

test "an index that's read or masked twice, and added to itself, is listed" {
  twice =
    "func 1\n band r1, r0, 3\n band r0, r0, 3\n shl r0, r0, 3\n shl r1, r1, 2\n add r0, r0, r1"
  expect kinds_with_table("{twice}\n {use_r0}\n ret 0\n") == ["blurred"]
  expect kinds_with_table("{twice.replace("r1, r0, 3", "r1, r0, 1")}\n {use_r0}\n ret 0\n")
    == ["blurred"]
  expect kinds_with_table("{twice.replace("r1, r0, 3", "r1, r0, 4")}\n {use_r0}\n ret 0\n") == []

  reloaded = "func 1\n load8 r2, [r0]\n band r1, r2, 3\n load8 r2, [r0]\n band r0, r2, 3\n"
    + "shl r0, r0, 3\n shl r1, r1, 2\n add r0, r0, r1"
  expect kinds_with_table("{reloaded}\n {use_r0}\n ret 0\n") == ["blurred"]
}

test "an index that's half scaled on each of two paths is listed" {
  source = "func 2\n band r2, r0, 3\n shl r3, r2, 1\n beq r0, r15, both\n"
    + "band r2, r1, 1\n shl r3, r2, 1\n both: add r0, r3, r2\n shl r0, r0, 2"
  expect kinds_with_table("{source}\n {use_r0}\n ret 0\n") == ["blurred"]
}

test "a loop that's tested at its foot and runs once is taken to have no limit" {
  once = "func 0\n move r5, 1\n top: move r0, r4\n MASK shl r0, r0, 1\n {use_r0}\n"
    + "add r4, r4, 1\n blt r4, r5, top\n ret 0\n table: zero 8"
  expect doubt_kinds(once.replace("MASK", "")) == ["guessed"]
  expect analyzed(once.replace("MASK", "band r0, r0, 3\n"))
    .report()
    .contains("u16[4], stride 2\n\nno doubts")
}

test "a stride that differs between paths is listed" {
  lines = ["mul r0, r4, 12", "beq r4, r9, both", "mul r0, r4, 20", "both: {use_r0}"]
  expect kinds_with_table(counted(lines)) == ["blurred"]
}

test "an offset that steps through part of each record is listed" {
  lines = ["mul r0, r4, 12", "add r2, r0, 4", "step: {use_r0}", "add r0, r0, 2", "blt r0, r2, step"]
  expect kinds_with_table(counted(lines)) == ["blurred"]
}

test "two indexes that lose their gaps where paths meet aren't followed" {
  code = counted_twice([
    "mul r0, r4, 12\n shl r1, r6, 1\n add r0, r0, r1",
    "beq r4, r9, both\n move r0, 0",
    "both: {use_r0}",
  ])
  expect kinds_with_table(code) == ["untraced"]
}

test "nested loops are listed if they share a head, but not if one starts from the other's count" {
  sum = "mul r0, r4, 12\n shl r1, r6, 1\n add r0, r0, r1\n {use_r0}\n move r5, 3\n add r6, r6, 1"
  expect kinds_with_table(
    "func 0\n next: {sum}\n blt r6, r5, next\n move r6, 0\n add r4, r4, 1\n blt r4, r5, next\n ret 0\n"
  ) == ["blurred"]
  expect kinds_with_table(counted(["move r6, r4", "inner: {sum}", "blt r6, r5, inner"])) == []
}

test "an index that a loop only masks in place isn't one of its counts" {
  sum = "mul r0, r4, 12\n shl r1, r8, 1\n add r0, r0, r1\n {use_r0}"
  start = "func 0\n load8 r8, [r15+table+40]\n move r9, 1\n"
  for (change, expected) in [("out r8", 0), ("bxor r8, r8, 1", 1)] {
    loop_code = counted([each("band r8, r8, 1", "band r8, r9, r8"), sum, change])
    expect kinds_with_table(loop_code.replace("func 0\n", start)).count(kind => kind == "blurred")
      == expected
  }
}

test "two counts of one loop are listed, even with a second jump back or a mask" {
  source = """
    func 0
      call r0, skipping
      call r0, masking
      call r0, nested
      ret 0
    skipping: func 0
      move r5, 3
    top:
      bge r1, r5, done
      bge r2, r5, done
      mul r3, r1, 12
      mul r4, r2, 4
      add r3, r3, r4
      load32 r6, [r3+first]
      add r1, r1, 1
      add r2, r2, 1
      beq r6, r15, top
      out r6
      jump top
    done:
      ret 0
    masking: func 0
      move r5, 4
    again:
      band r4, r2, 3
      mul r3, r1, 16
      mul r4, r4, 4
      add r3, r3, r4
      load32 r6, [r3+second]
      out r6
      add r1, r1, 1
      add r2, r2, 1
      blt r1, r5, again
      ret 0
    nested: func 0
      move r5, 2
    row:
      move r2, 0
    column:
      band r4, r2, 1
      mul r3, r1, 4
      mul r4, r4, 2
      add r3, r3, r4
      load16 r6, [r3+grid]
      out r6
      add r2, r2, 1
      blt r2, r5, column
      add r1, r1, 1
      blt r1, r5, row
      ret 0
    first: zero 36
    second: zero 64
    grid: u16 1, 2, 3, 4
    """
  expect analyzed(source).report() == """
    globals
      0x10000000  u32[9], stride 4
      0x10000024  u32[16], stride 4
      0x10000064  u16[4], stride 2

    doubts
      blurred    code 0x60 may skip some of the elements that it's taken to reach
      blurred    code 0xc8 may skip some of the elements that it's taken to reach

    29 fields to swap, 108 of 108 bytes

    """
}

test "a grid whose loops share a head is swapped whole, and listed" {
  source = """
    func 0
      move r5, 3
    top:
      bge r1, r5, done
      bge r2, r5, done
      mul r3, r1, 6
      mul r4, r2, 2
      add r3, r3, r4
      load16 r6, [r3+grid]
      out r6
      add r2, r2, 1
      blt r2, r5, top
      move r2, 0
      add r1, r1, 1
      jump top
    done:
      ret 0
    grid:
      u16 1, 2, 3, 4, 5, 6, 7, 8, 9
    """
  expect check_data_and_report(source) == """
    globals
      0x10000000  u16[9], stride 2

    doubts
      blurred    code 0x38 may skip some of the elements that it's taken to reach

    9 fields to swap, 18 of 18 bytes

    """
}

test "of three values that may each be the pointer, the last isn't taken for it" {
  caller = "func 0\n move r0, table\n call r0, f\n ret 0\n"
  callee = "f: func 3\n add r0, r0, r1\n add r0, r2, r0\n load32 r0, [r0]\n ret 0\n"
  expect kinds_with_table(caller + callee) == ["untraced"]
}

// Adds up indexes of 0 or 1, with a stride of 2 and then strides that each grow by `ratio`.
fn many_indexes(count: Int, ratio: Int) -> Text {
  var code = "func 1\n move r2, r0\n move r0, 0\n"
  for i in 0..count {
    code.add("shr r1, r2, {i}\n band r1, r1, 1\n mul r1, r1, {2 * ratio.pow(i)}\n add r0, r0, r1\n")
  }

  "{code} {use_r0}\n ret 0\n"
}

test "a sum of more than eight indexes is listed, and isn't followed if it has gaps" {
  expect kinds_with_table(many_indexes(8, 2)) == [] and kinds_with_table(many_indexes(8, 3)) == []
  expect kinds_with_table(many_indexes(9, 2)) == ["blurred"]
  expect kinds_with_table(many_indexes(9, 3)) == ["untraced"]
}

test "an index that's the distance from a table to a pointer is listed" {
  source = "func 0\n move r0, table+2\n call r0, f\n ret 0\n f: func 1\n sub r0, r0, table\n"
    + "mul r0, r0, {each(12, 2, 1)}\n load16 r0, [r0+table+100]\n ret r0\n"
  expect kinds_with_table(source) == ["untraced"]
}
