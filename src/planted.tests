// Plants random layouts in a game, with code that reads all of them, and expects the analysis to
// convert every field and nothing else.
import random { Rng }
import ./assembler
import ./emulator
import ./helpers { compared, known_accesses }

type Kind =
  | number(width: Int)
  | padding
  | pointer(record: Int)
  | array(record: Int, count: Int)  // An array within the record.

// A record may hold the ones before it, and point to those or to itself.
type Record { fields: List<(Int, Kind)>, size: Int }

type Builder {
  rng: Rng,
  records: List<Record> = [],
  code: Text = "",
  labels: Int = 0,
  big: List<u8> = [],     // The data for the old machine.
  little: List<u8> = [],  // The same data for the new one.
}

fn Builder.add_record(edit self) {
  var fields = List<(Int, Kind)>(), size = 0
  own = @records.size
  for i in 0..@rng.between(1, 5) {
    kind: Kind = match if i == 0 { 0 } else { @rng.below(5) } {
      1 => :padding
      2 => :pointer(@rng.below(own + 1))
      3 if own > 0 => :array(@rng.below(own), @rng.between(2, 3))
      else => :number(1 << @rng.below(3))
    }

    fields.push((size, kind))
    size += match kind {
      :number(width) => width
      :padding => 3
      :pointer(_) => 4
      :array(record, count) => @records[record].size * count
    }
  }

  @records.push(Record { fields, size })
}

fn Builder.label(edit self) -> Text {
  @labels += 1
  "l{@labels}"
}

// Writes one of several kinds of loop, which visits each element of an array at r8 + offset.
fn Builder.add_loop(edit self, offset: Int, record: Int, count: Int) {
  (top, done, stride) = (@label(), @label(), @records[record].size)
  element = "mul r0, r4, {stride}\n add r0, r0, r6\n call r0, visit{record}"
  @code.add("add r6, r8, {offset}\n")
  @code.add(match @rng.below(4) {
    0 => "move r4, 0\n move r5, {count}\n {top}: {element}\n add r4, r4, 1\n blt r4, r5, {top}\n"
    1 => "move r4, {count}\n {top}: sub r4, r4, 1\n {element}\n bne r4, r15, {top}\n"
    2 => "move r4, 0\n move r5, {count}\n {top}: bge r4, r5, {done}\n {element}\n"
      + "add r4, r4, 1\n jump {top}\n {done}:\n"
    else => "add r5, r6, {count * stride}\n {top}: move r0, r6\n call r0, visit{record}\n"
      + "add r6, r6, {stride}\n bne r6, r5, {top}\n"
  })
}

fn Builder.add_visitor(edit self, record: Int) {
  @code.add("visit{record}: func 1\n move r8, r0\n")
  for (offset, kind) in copy @records[record].fields {
    match kind {
      :number(width) => @code.add("load{8 * width} r1, [r8+{offset}]\n out r1\n")
      :padding => {}
      :pointer(target) => {
        skip = @label()
        @code.add(
          "load32 r0, [r8+{offset}]\n beq r0, r15, {skip}\n call r0, visit{target}\n {skip}:\n"
        )
      }
      :array(element, count) => @add_loop(offset, element, count)
    }
  }

  @code.add("ret 0\n")
}

fn Builder.allocate(edit self, size: Int) -> Int {
  at = @big.size
  noise = @rng.bytes(size + @rng.below(3))
  @big.extend(noise)
  @little.extend(noise)
  at
}

fn Builder.fill(edit self, at: Int, record: Int, depth: Int) {
  for (offset, kind) in copy @records[record].fields {
    start = at + offset
    match kind {
      :number(width) => @little[start..start + width].reverse()
      :padding => {}
      :pointer(target) => {
        var address = u32(0)
        if depth > 0 and @rng.chance(0.6) {
          pointee = @allocate(@records[target].size)
          @fill(pointee, target, depth - 1)
          address = u32(0x1000_0000 + pointee)
        }

        @big.store_be32(start, address)
        @little.store_le32(start, address)
      }
      :array(element, count) => for i in 0..count {
        @fill(start + i * @records[element].size, element, depth)
      }
    }
  }
}

test "planted layouts are recovered exactly" (seed: u64) {
  var game = Builder { rng: random.new(seed), code: "func 0\n" }
  for _ in 0..4 { game.add_record() }

  for _ in 0..3 {
    (record, count) = (game.rng.below(4), game.rng.between(2, 4))
    size = game.records[record].size
    table_start = game.allocate(size * count)
    for i in 0..count { game.fill(table_start + i * size, record, 2) }

    game.code.add("move r8, {0x1000_0000 + table_start}\n")
    game.add_loop(0, record, count)
  }

  game.code.add("ret 0\n")
  for record in 0..4 { game.add_visitor(record) }

  code = assembler.assemble(game.code).code
  found = compared(code, game.big)
  expect found.doubts.filter(line => not line.starts_with("untouched")) == []
  expect found.swaps.convert(game.big) == game.little

  // An extra access to a single byte swaps nothing, but would hide that it's untouched.
  ran = emulator.run(code, game.big, false, 10_000_000)
  expect ran.is_finished
  expect known_accesses(code, game.big) == Set.of(ran.accesses).keys().sorted()
}
