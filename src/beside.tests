// Tables with text beside them. However the code spells an index or an offset, the text stays as it
// is.
import ./helpers { report }

test "table[id - 1] starts at the table if the load's offset subtracts" {
  source = """
    func 0
      load8 r0, [r15+id]
      shl r0, r0, 1
      add r0, r0, table
      load16 r1, [r0-2]
      out r1
      ret 0
    id:
      u8 1
      u8 65, 66, 67
    table:
      u16 1, 2, 3
    """
  expect report(source) == """
    globals
      0x10000000  u8
      0x10000004  u16[?], stride 2

    doubts
      guessed    0x10000004, 6 bytes: nothing limits the array of stride 2 at code 0x20
      untouched  0x10000001, 3 bytes

    3 fields to swap, 6 of 10 bytes

    """
  expect report(source, "count 0x10000004 3").contains("u16[3], stride 2\n\ndoubts\n  untouched")
}
