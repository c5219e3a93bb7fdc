// Tables with text beside them. However the code spells an index or an offset, the text stays as it
// is.
import random { Rng }
import ./helpers { check_data_and_report, letters }

test "table[id - 1] starts at the table if the load's offset subtracts" {
  source = """
    func 0
      load8 r0, [r15+id]
      shl r0, r0, 1
      add r0, r0, table
      load16 r1, [r0-2]
      out r1
      ret 0
    id:
      u8 1
      u8 65, 66, 67
    table:
      u16 1, 2, 3
    """
  expect check_data_and_report(source) == """
    globals
      0x10000000  u8
      0x10000004  u16[?], stride 2

    doubts
      guessed    0x10000004, 6 bytes: nothing limits the array of stride 2 at code 0x20
      untouched  0x10000001, 3 bytes

    3 fields to swap, 6 of 10 bytes

    """
  expect check_data_and_report(source, "count 0x10000004 3")
    .contains("u16[3], stride 2\n\ndoubts\n  untouched")
}

// The widths of a record's fields, which have no gaps between them.
fn drawn_widths(edit rng: Rng, fewest: Int) -> List<Int> {
  List.filled_by(rng.between(fewest, 4), _ => 2 << rng.below(2))
}

fn records(widths: [Int], count: Int) -> Text {
  widths.map(width => "u{8 * width} 1000\n").join("").repeat(count)
}

fn transfer(edit rng: Rng, width: Int, base: Str, offset: Int) -> Text {
  sign = if offset < 0 { "" } else { "+" }
  "{["load", "store"][rng.below(2)]}{8 * width} r9, [{base}{sign}{offset}]\n"
}

// Returns a game whose functions have `table` in r12, and the data's first line.
fn with_table(edit rng: Rng, bodies: [Text]) -> Text {
  route = ["move r12, table", "load32 r12, [r15+slot]", "move r12, r0"][rng.below(3)]
  var main = "func 0\n", functions = ""
  for i, body in bodies {
    main.add("load32 r0, [r15+slot]\n call r0, f{i}\n")
    functions.add("f{i}: func 2\n {route}\n {body.replace("#", "f{i}_")} ret 0\n")
  }

  "{main} ret 0\n {functions} slot:\n u32 table\n"
}

// Reaches each field of `table[r4 - 1]`. Any step may do some of the subtracting.
fn from_one(edit rng: Rng, widths: [Int]) -> Text {
  stride = widths.sum()
  var code = "", field = 0
  for width in widths {
    early = Int(rng.chance(0.2))
    rest = field - (1 - early) * stride
    late = if rest < 0 and rng.chance(0.3) { rng.between(1, -rest) } else { 0 }
    code.add(if early == 1 { "sub r0, r4, 1\n mul r0, r0, " } else { "mul r0, r4, " })
    code.add("{stride}\n add r0, r0, r12\n sub r0, r0, {late}\n")
    code.add(transfer(edit rng, width, "r0", rest + late))
    field += width
  }

  code
}

test "wherever an index that counts from 1 is lowered, just its table is swapped" (seed: u64) {
  var rng = random.new(seed)
  for _ in 0..20 {
    (widths, count) = (drawn_widths(edit rng, 1), rng.between(2, 5))
    reads = from_one(edit rng, widths)
    again = "add r4, r4, 1\n blt r4, r5, #top\n"
    body = match rng.below(5) {
      0 => "move r4, r1\n {reads}"
      1 => "load8 r4, [r15+id]\n {reads}"
      2 => "move r4, r1\n move r5, {count}\n blt r5, r4, #out\n beq r4, r15, #out\n {reads} #out:"
      3 => "move r4, 1\n move r5, {count + 1}\n #top: {reads} {again}"
      else => "move r4, {rng.below(2)}\n move r5, r1\n #top: {reads} {again}"
    }

    before = "id:\n {letters(rng.between(1, 20))}"
    _ = check_data_and_report(
      "{with_table(edit rng, [body])} {before} table:\n {records(widths, count)}"
    )
  }
}

test "table[a - b] starts at the table if the game reads only when a >= b" {
  check = each(
    "blt r0, r1, done",
    "bge r0, r1, read\n ret 0",
    "blt r1, r0, read\n bne r0, r1, done",
    "add r2, r0, 1\n bge r1, r2, done",
  )
  source = """
    func 0
      load8 r0, [r15+a]
      band r0, r0, 3
      load8 r1, [r15+a+1]
      band r1, r1, 3
      {check}
    read: sub r0, r0, r1
      shl r0, r0, 1
      load16 r1, [r0+table]
      out r1
    done: ret 0
    a:
      u8 3, 1
      u8 65, 66, 67, 68, 69, 70
    table:
      u16 1, 2, 3, 4
    """
  expect check_data_and_report(source) == """
    globals
      0x10000000  u8
      0x10000001  u8
      0x10000008  u16[4], stride 2

    doubts
      untouched  0x10000002, 6 bytes

    4 fields to swap, 8 of 16 bytes

    """
}

test "reading the next element of a record's array leaves what follows the array" {
  source = """
    func 0
      load32 r0, [r15+current]
      move r5, 3
      move r6, 2
    point: shl r2, r1, 2
      add r2, r2, r0
      load16 r3, [r2+2]
      load16 r3, [r2+4]
      beq r1, r6, last
      load16 r3, [r2+6]
    last: add r1, r1, 1
      blt r1, r5, point
      ret 0
    current:
      u32 path
    path:
      u8 1, 0
      u16 1, 2, 3, 4, 5, 6
      u8 65, 66, 67, 68
    """
  expect check_data_and_report(source).ends_with("""
    doubts
      untouched  0x10000004, 2 bytes
      untouched  0x10000012, 4 bytes

    7 fields to swap, 16 of 22 bytes

    """)
}

// Reaches these fields of `points[r4 + ahead]`. The header's size is added to the pointer, to the
// index, or to each offset.
fn point_reads(edit rng: Rng, widths: [Int], header: Int, ahead: Int, fields: [Int]) -> Text {
  stride = widths.sum()
  (first, after) = [("add r0, r12, {header}", 0), ("move r0, r12", header)][Int(rng.chance(0.8))]
  early = if rng.chance(0.2) { ahead } else { 0 }
  var code = "{first}\n add r2, r4, {early}\n mul r2, r2, {stride}\n add r0, r0, r2\n"
  for field in fields {
    offset = after + (ahead - early) * stride + widths[..field].sum()
    code.add(transfer(edit rng, widths[field], "r0", offset))
  }

  code
}

fn counting(name: Str, count: Int, body: Str) -> Text {
  "move r4, 0\n #{name}: {body} add r4, r4, 1\n move r5, {count}\n blt r4, r5, #{name}\n"
}

test "whatever a record's header, reading ahead in its array swaps just the array" (seed: u64) {
  var rng = random.new(seed)
  for _ in 0..20 {
    (widths, count, header) = (drawn_widths(edit rng, 2), rng.between(4, 6), rng.between(1, 20))
    (all, ahead) = (List.filled_by(widths.size, field => field), rng.between(1, 2))
    some_fields = all.filter(_ => rng.chance(0.5)) + [rng.below(widths.size)]
    own = point_reads(edit rng, widths, header, 0, all)
    later = point_reads(edit rng, widths, header, ahead, some_fields)
    checked = "move r6, {count - ahead}\n bge r4, r6, #last\n {later} #last:"
    var bodies: List<Text> = match rng.below(4) {
      0 => [counting("a", count, own + checked)]
      1 => [counting("a", count, own) + counting("b", count - ahead, later)]
      2 => [counting("a", count, own), counting("b", count - ahead, later)]
      else => [counting("a", count, own), counting("b", count - ahead, own + later)]
    }

    rng.shuffle(edit bodies)
    data = letters(header) + records(widths, count) + letters(20)
    _ = check_data_and_report("{with_table(edit rng, bodies)} table:\n {data}")
  }
}

test "a field that has a lower limit than its record's others is still swapped in every element" {
  header = each(0, 4, 8)
  var rng = random.new(0)
  reads = [(3, 0), (2, 2)].map(
    ((count, field)) => counting(
      "a",
      count,
      "shl r0, r4, 2\n add r0, r0, r12\n load16 r9, [r0+{header + field}]\n",
    )
  )

  data = letters(header) + records([2, 2], 3) + letters(4)
  _ = check_data_and_report("{with_table(edit rng, reads)} table:\n {data}")
}

test "table[a - b] starts at the table even if only a is limited, after it's compared with b" {
  source = "func 2\n blt r0, r1, done\n move r2, 4\n bge r0, r2, done\n sub r0, r0, r1\n"
    + "shl r0, r0, 1\n load16 r1, [r0+table]\n done: ret 0\n {letters(6)} table:\n u16 1, 2, 3, 4"
  expect check_data_and_report(source)
    .contains("u16[4], stride 2\n\ndoubts\n  untouched  0x10000000, 6 bytes\n\n")
}
