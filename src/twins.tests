// Plants tables that point into one another, and writes their code twice. One twin adds each
// field's offset to the element's address, and the other may add it to the table's. Both have to
// convert just the planted fields, and give the same report.
import random { Rng }
import ./helpers { check_data_and_report, letters, without_code_offsets }

type Kind = half | word | pair | pointer(table: Int)  // A pair is an array of two u16s.
type Field { offset: Int, kind: Kind }
type Table { fields: List<Field>, stride: Int, count: Int }

fn Table.draw(edit rng: Rng, tables: Int) -> Table {
  var fields = List<Field>(), stride = 0
  for i in 0..rng.between(2, 4) {
    kind =
      [Kind.half, :word, :pair, :pointer(rng.below(tables))][rng.below(if i == 0 { 2 } else { 4 })]
    fields.push(Field { offset: stride, kind })
    stride += (if kind is :half { 2 } else { 4 }) + 2 * rng.below(2)
  }

  Table { fields, stride, count: rng.between(2, 5) }
}

// The text after a table is too short to hold a record's last field.
fn table_data(edit rng: Rng, tables: [Table], own: Int) -> Text {
  (planted, last) = (tables[own], tables[own].fields.size - 1)
  var data = "t{own}:\n"
  for _ in 0..planted.count {
    for i, field in planted.fields {
      data.add(match field.kind {
        :half => "u16 1000\n"
        :word => "u32 1000\n"
        :pair => "u16 1000, 2000\n"
        :pointer(to) => "u32 t{to}+{tables[to].stride * rng.below(tables[to].count)}\n"
      })

      end = if i == last { planted.stride } else { planted.fields[i + 1].offset }
      data.add(letters(end - field.offset - if field.kind is :half { 2 } else { 4 }))
    }
  }

  data + letters(rng.between(0, planted.fields[last].offset))
}

// Where the table's address comes into the code.
type Style = displacement | operand | register | computed | stepped

type Read { table: Int, field: Field, style: Style, is_limited: Bool, is_inner_first: Bool }

// Returns a function whose parameters are the indexes. If `is_folded`, it adds the field's offset
// to the table's address.
fn Read.function(self, planted: Table, name: Int, is_folded: Bool) -> Text {
  (early, late) = if is_folded { (@field.offset, 0) } else { (0, @field.offset) }
  address = "t{@table}+{early}"
  inner = if @field.kind is :pair {
    "band r5, r1, 1\n shl r5, r5, 1\n add r0, r0, r5\n"
  } else {
    ""
  }

  (before, after) = if @is_inner_first { (inner, "") } else { ("", inner) }
  check = if @is_limited { "move r2, {planted.count}\n bge r0, r2, done{name}\n" } else { "" }
  index = "{check} mul r0, r0, {planted.stride}\n {before}"
  rest = "add r0, r0, {late}\n {after} {@use("r0")}"
  body = match @style {
    :displacement if is_folded => "{index} {after} {@use("r0+{address}")}"
    :displacement => "{index} {after} add r0, r0, {address}\n {@use("r0+{late}")}"
    :operand => "{index} add r0, r0, {address}\n {rest}"
    :register => "move r3, {address}\n {index} add r0, r3, r0\n {rest}"
    :computed => "move r3, t{@table}\n add r3, r3, {early}\n {index} add r0, r0, r3\n {rest}"
    :stepped => "move r3, {address}\n add r4, r3, {planted.count * planted.stride}\n"
      + "again{name}: add r0, r3, {late}\n {inner} {@use("r0")} add r3, r3, {planted.stride}\n"
      + "bne r3, {if @is_limited { "r4" } else { "r1" }}, again{name}\n"
  }

  "func 2\n {body} done{name}: ret 0\n"
}

fn Read.use(self, address: Str) -> Text {
  match @field.kind {
    :half | :pair => "load16 r0, [{address}]\n"
    :word => "load32 r0, [{address}]\n"
    :pointer(to) => "load32 r0, [{address}]\n call r0, show{to}\n"
  }
}

// Gives the pointers into a table the type of its records.
fn Table.shower(self, own: Int) -> Text {
  "func 1\n move r1, {@count}\n bge r0, r1, shown{own}\n mul r0, r0, {@stride}\n"
    + "add r0, r0, t{own}\n call r0, show{own}\n shown{own}: ret 0\n"
    + "show{own}: func 1\n load{if @fields[0].kind is :half { 16 } else { 32 }} r0, [r0]\n ret 0\n"
}

test "it doesn't matter whether a field's offset is added to the table or to the element" (
  seed: u64,
) {
  var rng = random.new(seed)
  for _ in 0..10 {
    count = rng.between(1, 3)
    tables = List.filled_by(count, _ => Table.draw(edit rng, count))
    var reads = List<Read>(), shared = ""
    for own, planted in tables {
      shared.add(planted.shower(own) + table_data(edit rng, tables, own))
      for field in planted.fields {
        for _ in 0..rng.between(1, 2) {
          style = Style.all[rng.below(Style.all.size)]
          (is_limited, is_inner_first) = (rng.chance(0.3), rng.chance(0.5))
          reads.push(Read { table: own, field, style, is_limited, is_inner_first })
        }
      }
    }

    rng.shuffle(edit reads)
    var plain = "", folded = ""
    for name, read in reads {
      plain.add(read.function(tables[read.table], name, false))
      folded.add(read.function(tables[read.table], name, rng.chance(0.8)))
    }

    expected = without_code_offsets(check_data_and_report(plain + shared))
    if without_code_offsets(check_data_and_report(folded + shared)) != expected {
      panic("{folded + shared}\n{check_data_and_report(folded + shared)}\n{expected}")
    }
  }
}
