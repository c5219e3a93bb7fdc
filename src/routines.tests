// Runs random games that copy and fill their records by routines, and gives those true hints.
import random { Rng }
import ./assembler
import ./emulator { Trace }
import ./helpers { compared }
import ./machine { data_start }
import ./swaps { Swaps }

// The routines come first, so that their offsets are fixed.
const prelude = """
  func 0
    call r0, main
    ret 0
  copy: func 3
    add r2, r2, r1
    move r4, r0
  byte: load8 r3, [r1]
    store8 r3, [r4]
    add r4, r4, 1
    add r1, r1, 1
    blt r1, r2, byte
    ret r0
  clear: func 2
    add r1, r1, r0
    move r4, r0
  wipe: store8 r15, [r4]
    add r4, r4, 1
    blt r4, r1, wipe
    ret r0
  clone: func 2
    move r2, 16
    call r0, copy
    ret r0
  main: func 0

  """

const copy_offset = 0x18
const fill_offset = 0x60
const routine_hints = "copy {copy_offset}\nfill {fill_offset}\n"

// Each record has a pointer, a u32, two u16s and four bytes.
const record_count = 8
const fields: List<(Int, Int)> = [(4, 32), (8, 16), (10, 16), (12, 8)]

fn record(edit rng: Rng) -> Text { "d+{16 * rng.below(record_count)}" }

// Puts a pointer to a record in a register, by any route.
fn pointer(edit rng: Rng, r: Str, label: Str) -> Text {
  index = "load8 {r}, [r15+indexes+{rng.below(2)}]\n"
  match rng.below(12) {
    0..=3 => "move {r}, {record(edit rng)}\n"
    4 | 5 => "load32 {r}, [r15+{record(edit rng)}]\n"
    6 => "move {r}, {record(edit rng)}\n load32 {r}, [{r}]\n load32 {r}, [{r}]\n"
    7 | 8 => "{index} band {r}, {r}, 1\n shl {r}, {r}, 4\n add {r}, {r}, d+{32 * rng.below(4)}\n"
    9 => "{index} shl {r}, {r}, 4\n add {r}, {r}, d+96\n"
    10 => "{index} move r6, {r}\n move {r}, {record(edit rng)}\n beq r6, r15, {label}\n"
      + "move {r}, {record(edit rng)}\n {label}:\n"
    else => "move {r}, r7\n"
  }
}

// Now and then, a size or an offset doesn't fit the fields.
fn statement(edit rng: Rng, line: Int) -> Text {
  (first, second) = (pointer(edit rng, "r0", "a{line}"), pointer(edit rng, "r1", "b{line}"))
  (offset, bits) = fields[rng.below(fields.size)]
  slip = if rng.chance(0.05) { rng.between(1, 3) } else { 0 }
  match rng.below(12) {
    0..=2 => "{first} {second} move r2, {[4, 8, 12, 16][rng.below(4)] + 2 * slip}\n call r7, copy\n"
    3 => "{first} {second} add r0, r0, {offset}\n add r1, r1, {offset + slip}\n"
      + "move r2, {16 - offset - slip}\n call r0, copy\n"
    4 => "{first} {second} call r7, clone\n"
    5 => "{first} add r0, r0, {offset}\n move r1, {16 - offset}\n call r0, clear\n"
    6 => "{first} {second} store32 r1, [r0]\n"
    else => "{first} load{bits} r1, [r0+{offset + slip}]\n out r1\n"
  }
}

fn copying_game(edit rng: Rng) -> Text {
  var source = "{prelude} move r7, d\n"
  for line in 0..rng.between(2, 8) { source.add(statement(edit rng, line)) }

  source.add("ret 0\n d:\n")
  for i in 0..record_count {
    source.add("u32 {record(edit rng)}, {1000 + i}\n u16 {300 + i}, {400 + i}\n u8 1, 2, 3, 4\n")
  }

  source + "indexes: u8 0, 1"
}

fn true_hints(edit rng: Rng) -> Text {
  (offset, bits) = fields[rng.below(fields.size)]
  field = "{data_start + 16 * rng.below(record_count) + offset} u{bits}\n"
  "{routine_hints}{field.repeat(rng.below(2))}{"count 0x10000060 2".repeat(rng.below(2))}"
}

// A fill that covers part of a field sets other bytes of it once it's swapped. The hint doesn't say
// which bytes it covers, so that's taken on trust.
fn fills_whole_fields(ran: Trace, swaps: Swaps) -> Bool {
  ran.calls.all(((target, start, size, _)) => {
    target != fill_offset or [start, start + size].all(end => {
      [1, 2, 3].all(
        back => end < data_start + back or swaps.width_at(end - data_start - back) <= back
      )
    })
  })
}

test "unless a doubt says otherwise, what a copy moves is swapped alike at its source" (seed: u64) {
  var rng = random.new(seed), checked = 0
  for _ in 0..30 {
    (source, hinted) = (copying_game(edit rng), true_hints(edit rng))
    trace("{source}\n{hinted}")
    game = assembler.assemble(source)
    found = compared(game.code, game.data, hinted)
    if not found.doubts.all(line => line.starts_with("untouched") or line.starts_with("unused")) {
      continue
    }

    original = emulator.run(game.code, game.data, false, 2000)
    ported = emulator.run(game.code, found.swaps.convert(game.data), true, 2000)
    if fills_whole_fields(original, found.swaps) {
      expect ported.outputs == original.outputs and ported.accesses == original.accesses
    }

    for (target, to, from, size) in original.calls {
      if target != copy_offset { continue }
      for i in 0..size {
        width = found.swaps.width_at(to - data_start + i)
        expect width == 0 or found.swaps.width_at(from - data_start + i) == width
      }
    }

    checked += 1
  }

  expect checked > 0
}

test "whatever fields are hinted, none is swapped against an access that the game makes" (
  seed: u64,
) {
  var rng = random.new(seed)
  for _ in 0..10 {
    game = assembler.assemble(copying_game(edit rng))
    var hinted = copy routine_hints
    for _ in 0..4 {
      hinted.add(
        "{data_start + rng.below(100)} u{8 << rng.below(3)}, 3 times, every {rng.below(12)}\n"
      )
    }

    known = helpers.known_accesses(game.code, game.data, routine_hints)
    swaps = compared(game.code, game.data, hinted).swaps
    for (at, width) in known {
      for start in max(at - 3, 0)..at + width {
        size = swaps.width_at(start)
        expect size == 0 or start + size <= at or (start, size) == (at, width)
      }
    }
  }
}
