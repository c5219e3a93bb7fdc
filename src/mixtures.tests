// Random games of tables, loops and visitors, with a few slips in the code and the data. The slips
// make types collide and guesses stop, where the order of the work decides what's reported. The
// tuned analysis has to give the plain one's answers.
import random { Rng }
import ./analysis
import ./assembler
import ./helpers { analyzed, compared, dungeon }
import ./plain/machine as plain_machine
import ./series

type Field { offset: Int, width: Int, target: Int? }
type Table { fields: List<Field>, stride: Int, count: Int }
type Mixer { rng: Rng, slip_rate: F64, tables: List<Table> = [] }

fn Mixer.slips(edit self) -> Bool { @rng.chance(@slip_rate) }

fn Mixer.pick(edit self, choices: [Text]) -> Text { choices[@rng.below(choices.size)] }

fn Mixer.add_table(edit self, tables: Int) {
  var fields = List<Field>(), stride = 0
  for _ in 0..@rng.between(1, if @rng.chance(0.1) { 40 } else { 5 }) {
    width = [1, 2, 4, 4][@rng.below(4)]
    target = if width == 4 and @rng.chance(0.6) { @rng.below(tables) } else { none }
    fields.push(Field { offset: stride, width, target })
    stride += width + [0, 0, 0, 0, 0, 1, 2, @rng.below(70)][@rng.below(8)]
  }

  count = @rng.between(1, if @rng.chance(0.1) { 80 } else { 6 })
  @tables.push(Table { fields, stride, count })
}

fn Mixer.record_address(edit self, table: Int) -> Text {
  offset = @tables[table].stride * @rng.below(@tables[table].count)
  "t{table}+{offset + if @slips() { @rng.below(9) } else { 0 }}"
}

fn Mixer.data(edit self, table: Int) -> Text {
  planted = @tables[table]
  var text = "n{table}: u32 {planted.count}\n t{table}:\n"
  for _ in 0..planted.count {
    var at = 0
    for field in planted.fields {
      content = if field.width == 4 and @slips() {
        @pick(["77", @record_address(@rng.below(@tables.size))])
      } else if field.target is some(target) {
        if @rng.chance(0.3) { Text("0") } else { @record_address(target) }
      } else {
        "{@rng.below(200)}"
      }

      text.add("zero {field.offset - at}\n u{8 * field.width} {content}\n")
      at = field.offset + field.width
    }

    text.add("zero {planted.stride - at}\n")
  }

  text
}

fn Mixer.register(edit self) -> Text { "r{[0, 1, 2, 4, 5, 6, 9, 15][@rng.below(8)]}" }

fn Mixer.branch(edit self) -> Text { @pick(["beq", "bne", "blt", "bge"]) }

// A label is written with "#" for the function's name.
fn Mixer.slip(edit self, lines: Int) -> Text {
  (a, b, table) = (@register(), @register(), @rng.below(@tables.size))
  constant = @pick([
    "0",
    "1",
    "{@rng.between(-4, 12)}",
    "t{table}+{@rng.below(8)}",
    @pick(["0xffffffc", "0x7fffffff", "0x80000000", "0x1000000", "255"]),
  ])

  operand = @pick([constant, @register()])
  operation = @pick(["add", "add", "sub", "mul", "shl", "shr", "band", "bor", "bxor"])
  @pick([
    "{operation} {a}, {b}, {operand}",
    "{operation} {a}, {a}, {operand}",
    "add {a}, {a}, {@rng.below(4)}",
    "move {a}, {operand}",
    "{@pick(["load", "store"])}{8 << @rng.below(3)} {a}, [{b}+{constant}]",
    "{@branch()} {a}, {b}, #{@rng.below(lines)}",
    @pick(["out {a}", "out {a}", "ret {operand}", "jump #{@rng.below(lines)}"]),
    "call {a}, {@pick(["visit{table}", "loop0"])}",
  ])
}

fn Mixer.function(edit self, name: Str, parameters: Int, lines: [Text]) -> Text {
  var text = "{name}: func {parameters}\n"
  for i, line in lines {
    text.add("#{i}:\n")
    while @slips() { text.add("{@slip(lines.size)}\n") }
    text.add("{line}\n")
  }

  text.replace("#", "{name}_")
}

fn Mixer.visitor(edit self, table: Int) -> List<Text> {
  var lines: List<Text> = ["move r6, r0"]
  for i, field in copy @tables[table].fields {
    if @slips() { continue }
    lines.push("load{8 * field.width} r0, [r6+{field.offset}]")
    if field.target is some(target) {
      lines += ["beq r0, r15, #null{i}", "call r0, visit{target}", "#null{i}:"]
    }
  }

  lines + [@pick(["ret 0", "ret 0", "ret 1", "ret r6"])]
}

// Reads and tests one field of the record whose offset is in r6, and whose address is in r0.
fn Mixer.field_test(edit self, table: Int, label: Int) -> List<Text> {
  field = @tables[table].fields[@rng.below(@tables[table].fields.size)]
  (load, own) = ("load{8 * field.width} r1,", "t{table}+{field.offset}")
  var lines: List<Text> = match @rng.below(6) {
    0 | 1 => ["{load} [r0+{field.offset}]"]
    2 => ["{load} [r6+{own}]"]
    3 => ["add r1, r6, {own}", "{load} [r1]"]
    4 => ["add r1, r0, {field.offset}", "{load} [r1]"]
    else => ["move r1, t{table}", "add r1, r1, {field.offset}", "add r1, r1, r6", "{load} [r1]"]
  }

  action = if @slips() { Text("add r9, r9, r1") } else { @pick(["out r1", "add r9, r9, 1"]) }
  lines += ["move r2, {@rng.below(3)}", "{@branch()} r1, r2, #skip{label}"]
  lines + [action, "#skip{label}:"]
}

fn Mixer.table_loop(edit self, table: Int) -> List<Text> {
  Table { stride, count, .. } = @tables[table]
  limit = @pick([
    "move r5, {count}",
    "move r5, {@rng.below(count + 3)}",
    "load32 r5, [r15+n{table}]",
    @pick(["load16 r5, [r15+n{table}+2]", "move r5, r3"]),
  ])

  var body: List<Text> = match @rng.below(3) {
    0 => ["mul r6, r4, {stride}"]
    1 => ["shl r6, r4, 2", "mul r2, r4, {stride - 4}", "add r6, r6, r2"]
    else => ["move r2, {stride + 1}", "mul r6, r2, r4", "sub r6, r6, r4"]
  }

  body.push(if @rng.chance(0.1) { "add r0, r6, r7" } else { "add r0, r6, t{table}" })
  for label in 0..@rng.below(4) { body += @field_test(table, label) }

  if @rng.chance(0.6) { body.push("call r0, visit{table}") }
  body.push("add r4, r4, {if @rng.chance(0.9) { 1 } else { 2 }}")
  (before, after): (List<Text>, List<Text>) = match @rng.below(6) {
    0 | 1 => ([limit, "#top:"], ["{@pick(["blt", "bne"])} r4, r5, #top"])
    2 => (["#top:"], [limit, "blt r4, r5, #top"])
    3 => ([limit, "bge r4, r5, #done", "#top:"], ["blt r4, r5, #top"])
    4 => ([limit, "jump #test", "#top:"], ["#test: blt r4, r5, #top"])
    else => ([limit, "#top: {@pick(["bge", "beq"])} r4, r5, #done"], ["jump #top"])
  }

  start: List<Text> = ["move r4, {Int(@rng.chance(0.1))}", "call r7, address{table}"]
  start + before + body + after + ["#done: ret {@pick(["0", "0", "r4", "r9"])}"]
}

pub fn mixture(edit rng: Rng) -> Text {
  var mixer = Mixer { rng: random.new(rng.next()), slip_rate: [0.0, 0.02, 0.08][rng.below(3)] }
  tables = rng.between(1, 3)
  for _ in 0..tables { mixer.add_table(tables) }

  var source = ""
  for number in 0..rng.between(1, 6) {
    source.add(mixer.function("loop{number}", 4, mixer.table_loop(rng.below(tables))))
  }

  for table in 0..tables {
    source.add(mixer.function("visit{table}", 1, mixer.visitor(table)))
    address = if rng.chance(0.3) { mixer.record_address(table) } else { Text("0") }
    source.add("address{table}: func 0\n ret {address}\n {mixer.data(table)}")
  }

  source
}

test "a mixture of tables and slips gives the plain answers" (seed: u64) {
  var rng = random.new(seed)
  for _ in 0..10 {
    source = mixture(edit rng)
    trace(source)
    expect analyzed(source).report().starts_with("globals\n")
  }
}

test "damaged code is refused with the plain decoder's words" (seed: u64) {
  var rng = random.new(seed)
  game = assembler.assemble(mixture(edit rng))
  for _ in 0..20 {
    var code = copy game.code
    for _ in 0..rng.between(1, 2) {
      at = rng.below(code.size)
      code[at] =
        u8.wrap([rng.below(8), rng.below(256), code[at] + 8 * rng.between(-9, 9)][rng.below(3)])
    }

    if rng.chance(0.1) { code.truncate(rng.below(code.size)) }
    check_damaged(code, game.data, 512)
  }
}

test "damage to any one byte of the example gets the plain answer, whatever the pieces" {
  game = assembler.assemble(dungeon)
  (byte, piece_size) = (u8(each(0, 1, 4, 0x10, 0x42, 0xff)), each(8, 24, 512))
  for at in 0..game.code.size {
    var code = copy game.code
    code[at] = byte
    check_damaged(code, game.data, piece_size)
    check_damaged(code[..=at], game.data, piece_size)
  }
}

fn check_damaged(code: [u8], data: [u8], piece_size: Size) {
  _ = plain_machine.decode(code) catch expected {
    _ = analysis.infer(code, data.size, piece_size) catch damage {
      expect "{damage}" == "{expected}"
      return
    }

    panic("the code was accepted, despite {expected}")
  }

  _ = compared(code, data)
}

test "counts for a mixture's guesses give the plain answers" (seed: u64) {
  var rng = random.new(seed)
  for _ in 0..10 {
    source = mixture(edit rng)
    found = analyzed(source)
    var counts = Map<Text, Int>()
    for line in found.doubts {
      address = (line.strip_prefix("guessed    ") else continue).cut(',').0
      if rng.chance(0.8) { counts[address] = rng.between(1, 9) }
    }

    // A guess may start just past the data, where a hint can't.
    _ = counts.swap_remove(series.address(found.swaps.size()))
    hinted = counts.map((address, count) => "count {address} {count}\n").join("")
    expect analyzed(source, hinted).report().starts_with("globals\n")
  }
}
