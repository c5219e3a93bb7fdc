// Hand-written games that name a table's fields by their own addresses.
import ./helpers { analyzed, check_data_and_report, without_code_offsets }

test "a field that's named by its own address is swapped in every record" {
  source = """
    func 0
      load32 r0, [r15+boss]
      call r0, show
      move r0, 5
      call r0, show_id
      move r0, 5
      call r0, health
      out r0
      ret 0
    show_id: func 1
      mul r0, r0, 8
      add r0, r0, monsters
      call r0, show
      ret 0
    show: func 1
      load32 r1, [r0]
      out r1
      load16 r1, [r0+6]
      out r1
      ret 0
    health: func 1
      mul r0, r0, 8
      load16 r0, [r0+monsters+4]
      ret r0
    boss:
      u32 monsters+16
    monsters:
      u32 1000
      u16 10, 20
      u32 1001
      u16 11, 21
      u32 1002
      u16 12, 22
      u32 1003
      u16 13, 23
      u32 1004
      u16 14, 24
      u32 1005
      u16 15, 25
    """
  expect check_data_and_report(source) == """
    globals
      0x10000000  pointer to record1
      0x10000004  record1[?], stride 8

    record1, in 6 places from 0x10000004
      +0    u32
      +4    u16
      +6    u16

    doubts
      guessed    0x10000004, 48 bytes: nothing limits the array of stride 8 at code 0x60

    19 fields to swap, 52 of 52 bytes

    """
}

test "a field doesn't run on past its table" {
  source = """
    func 0
      load32 r0, [r15+gold]
      out r0
      move r0, 2
      call r0, show_id
      ret 0
    show_id: func 1
      mul r0, r0, 8
      load32 r1, [r0+items]
      out r1
      load16 r1, [r0+items+6]
      out r1
      ret 0
    items:
      u32 1000
      u8 65, 48
      u16 20
      u32 1001
      u8 65, 49
      u16 21
      u32 1002
      u8 65, 50
      u16 22
      u8 83, 72, 79, 80
    gold:
      u32 500
    """
  expect check_data_and_report(source) == """
    globals
      0x10000000  record1[?], stride 8
      0x1000001c  u32

    record1, in 3 places from 0x10000000
      +0    u32
      +6    u16

    doubts
      guessed    0x10000000, 24 bytes: nothing limits the array of stride 8 at code 0x40
      untouched  0x10000004, 2 bytes, 3 times, every 8
      untouched  0x10000018, 4 bytes

    7 fields to swap, 22 of 32 bytes

    """
}

test "counted fields make records, which start at the lowest field that's indexed" {
  source = """
    func 0
      move r4, 0
      move r5, 3
    next:
      mul r0, r4, 8
      load16 r1, [r0+spells+6]
      out r1
      load16 r1, [r0+spells+4]
      out r1
      load32 r1, [r0+rooms]
      out r1
      load32 r1, [r0+rooms+4]
      out r1
      add r4, r4, 1
      blt r4, r5, next
      ret 0
    spells:
      u8 65, 66, 67, 48
      u16 10, 20
      u8 65, 66, 67, 49
      u16 11, 21
      u8 65, 66, 67, 50
      u16 12, 22
    rooms:
      u32 1000, 2000
      u32 1001, 2001
      u32 1002, 2002
    """
  expect check_data_and_report(source) == """
    globals
      0x10000004  record1[3], stride 8
      0x10000018  record2[3], stride 8

    record1, in 3 places from 0x10000004
      +0    u16
      +2    u16

    record2, in 3 places from 0x10000018
      +0    u32
      +4    u32

    doubts
      untouched  0x10000000, 4 bytes, 3 times, every 8

    12 fields to swap, 36 of 48 bytes

    """
}

// Returns the report for a function whose parameters are indexes, with 48 bytes at `t`.
fn report_on(lines: [Str]) -> Text {
  analyzed("func 3\n {lines.join("\n")}\n ret 0\n t: zero 48").report()
}

fn globals(lines: [Str]) -> List<Text> {
  report_on(lines).cut_text("\n\n").0.lines()[1..].map(line => Text(line.trim()))
}

test "tables are made from the lowest address up, and not by a chain of neighbors" {
  loads = [12, 4, 8, 0].map(offset => "load16 r1, [r0+t+{offset}]").join("\n")
  expect globals(["band r0, r0, 1", "mul r0, r0, 8", loads])
    == ["0x10000000  record1[2], stride 8", "0x10000008  record2[2], stride 8"]
}

test "an address that's indexed with another stride, or read directly, is also itself" {
  fields = "band r0, r0, 3\n mul r0, r0, 12\n load32 r2, [r0+t]\n load16 r2, [r0+t+4]"
  table = "0x10000000  record1[4], stride 12"
  expect globals([fields, "band r1, r1, 1", "shl r1, r1, 1", "load16 r2, [r1+t+4]"])
    == [table, "0x10000004  u16[2], stride 2"]
  expect globals([fields, "load16 r2, [r15+t+4]"]) == [table, "0x10000004  u16"]
}

test "the guess names an instruction that uses the table's start" {
  (field, start) = ("mul r0, r0, 8\n load16 r2, [r0+t+4]", "load32 r2, [r0+t]")
  counted = "band r1, r1, 1\n mul r1, r1, 8\n load32 r2, [r1+t]"
  expect report_on([field, start]).contains("stride 8 at code 0x18\n")
  expect report_on([field, counted, start]).contains("stride 8 at code 0x30\n")
  expect report_on([field, counted]).contains("stride 8 at code 0x28\n")
}

test "a field's index may count from 1, or reach outside the data" {
  start = "mul r2, r0, 12\n load32 r2, [r2+t]"
  inner = "mul r0, r0, 12\n sub r1, r1, 1\n shl r1, r1, 1\n add r0, r0, r1"
  use = each("load16 r2, [r0+t+8]", "add r0, r0, t+8\n load16 r2, [r0]")
  expect report_on([start, inner, use]).contains("untouched  0x10000004, 4 bytes, 4 times")

  before = "band r0, r0, 1\n sub r0, r0, 1\n mul r0, r0, 12\n load16 r2, [r0+t+4]"
  expect report_on([start, before]).contains("outside    code 0x30 ")
}

test "paths that choose between the addresses of two fields keep the record's stride" {
  (top, bottom) = ("move r4, 0\n move r5, 4\n next:", "add r4, r4, {each(1, 2)}\n blt r4, r5, next")
  choice = "{top} mul r0, r4, 12\n beq r1, r2, other\n add r0, r0, t\n jump both\n other:"
  rest = "both: load16 r3, [r0]\n {bottom}"
  expect without_code_offsets(report_on([choice, "add r0, r0, t+4", rest]))
    == without_code_offsets(report_on([choice, "add r0, r0, t", "add r0, r0, 4", rest]))
}

test "the address at which a walk over a field stops doesn't cut the next array short" {
  source = """
    func 1
      move r1, items+4
      move r2, items+20
    again: load32 r3, [r1]
      add r1, r1, 8
      bne r1, r2, again
      shl r1, r0, 3
      load32 r3, [r1+items]
      shl r1, r0, 1
      load16 r3, [r1+tune]
      ret 0
    items:
      u32 1, 2, 3, 4
    tune:
      u16 440, 494, 523, 587
    """
  expect check_data_and_report(source).contains("guessed    0x10000010, 8 bytes")
}
