// Games with pointers into a table that nothing limits.
import ./helpers { check_data_and_report }

const show = """
  show_id: func 1
    mul r0, r0, 8
    add r0, r0, monsters
    call r0, show
    ret 0
  show: func 1
    load32 r1, [r0]
    out r1
    load16 r1, [r0+4]
    out r1
    load16 r1, [r0+6]
    out r1
    ret 0

  """

fn six_monsters() -> Text {
  "monsters:\n" + List.filled_by(6, i => "u32 {1000 + i}\n u16 {10 + i}, {20 + i}\n").join("")
}

test "a pointer that's also read directly doesn't end its table" {
  code = """
    func 0
      load32 r0, [r15+player+4]
      out r0
      move r0, player
      call r0, show_player
      move r0, 5
      call r0, show_id
      ret 0
    show_player: func 1
      load32 r1, [r0]
      out r1
      load32 r0, [r0+4]
      call r0, show
      ret 0

    """
  expect check_data_and_report(code + show + "player:\n u32 77, monsters+16\n" + six_monsters())
    == """
      globals
        0x10000000  record1
        0x10000004  pointer to record2
        0x10000008  record2[?], stride 8

      record1, at 0x10000000
        +0    u32
        +4    pointer to record2

      record2, in 6 places from 0x10000008
        +0    u32
        +4    u16
        +6    u16

      doubts
        guessed    0x10000008, 48 bytes: nothing limits the array of stride 8 at code 0x88

      20 fields to swap, 56 of 56 bytes

      """
}

test "a pointer to another type ends the table" {
  code = "func 0\n load32 r0, [r15+title]\n load8 r0, [r0]\n ret 0\n"
  data = "title:\n u32 monsters+48\n{six_monsters()} u8 65, 66, 67, 68, 69, 70, 71, 72\n"
  expect check_data_and_report(code + show + data).contains("guessed    0x10000004, 48 bytes")
}

// These records are a number and a link to the next.
const show_list = """
  show_id: func 1
    mul r0, r0, 8
    add r0, r0, nodes
    call r0, show
    ret 0
  show: func 1
    load32 r1, [r0]
    load32 r0, [r0+4]
    call r0, show
    ret 0

  """

test "a table goes on once a later guess shows that the pointer has its type" {
  code = """
    func 1
      load32 r1, [r15+player]
      load32 r1, [r1]
      shl r0, r0, 2
      load32 r0, [r0+players]
      load32 r0, [r0]
      call r0, show
      ret 0

    """
  (players, nodes) = ("players:\n u32 0, player\n", "nodes:\n" + "u32 1000, 0\n".repeat(6))
  data = each(players + nodes, nodes + players) + "player:\n u32 nodes+16\n"
  expect check_data_and_report(code + show_list + data)
    .contains("48 bytes: nothing limits the array of stride 8")
}

test "a link that's read directly doesn't end the table, if its record is known to be an element" {
  code = "func 0\n load32 r0, [r15+nodes+20]\n out r0\n ret 0\n"
  data = "nodes:\n u32 1, nodes+16, 2, 0, 3, nodes+32, 4, 0, 5, 0, 6, 0\n"
  expect check_data_and_report(code + show_list + data).contains("guessed    0x10000000, 48 bytes")
}

test "a named pointer after a table isn't taken for one of its links" {
  code = "func 0\n load32 r0, [r15+head]\n call r0, show\n ret 0\n"
  data = "nodes:\n u32 1, 0, 2, 0\n u8 83, 72, 79, 80\n head:\n u32 nodes+8\n"
  expect check_data_and_report(code + show_list + data).contains("guessed    0x10000000, 16 bytes")
}

test "a table that's walked backward passes a pointer to an element, and ends at its start" {
  code = """
    func 1
      load32 r0, [r15+boss]
      call r0, show
      move r2, monsters
      move r1, monsters+40
    again: move r0, r1
      call r0, show
      sub r1, r1, 8
      bne r0, r15, again
      ret 0
    show: func 1
      load32 r1, [r0]
      load16 r1, [r0+4]
      load16 r1, [r0+6]
      ret r1

    """
  data = "boss:\n u32 monsters+16\n u8 65, 66, 67, 68, 69, 70, 71, 72\n" + six_monsters()
  expect check_data_and_report(code + data).contains("guessed    0x1000000c, 48 bytes")
}

test "two tables stay apart when the data shows that they have one type" {
  code = """
    func 1
      shl r0, r0, 2
      add r1, r0, low
      store32 r1, [r15+current]
      add r1, r0, high
      load32 r2, [r15+alias]
      store32 r1, [r2]
      load16 r2, [r0+low]
      load16 r2, [r0+high]
      ret 0

    """
  slots = "current:\n u32 0\n alias:\n u32 current\n"
  tables = ["low", "high"].map(name => "{name}:\n" + "u16 1\n u8 65, 66\n".repeat(3)).join("")
  guessed = check_data_and_report(code + each(slots + tables, tables + slots))
    .lines()
    .filter(line => line.contains("guessed"))
    .map(line => line.contains(", 12 bytes:"))
  expect guessed == [true, true]
}
