// These check the whole analysis against games that are really run.
import random { Rng }
import ./assembler
import ./emulator
import ./helpers { compared, dungeon }
import ./hints

test "the example prints the same on the new machine, but only once it's converted" {
  game = assembler.assemble(dungeon)
  converted = compared(game.code, game.data).swaps.convert(game.data)
  original = emulator.run(game.code, game.data, false, 1000)
  expect original.is_finished and original.outputs[..4] == [10, 30, 1, 250]
  expect emulator.run(game.code, converted, true, 1000) == original
  expect emulator.run(game.code, game.data, true, 1000) != original
}

// A few functions of arbitrary instructions, over data that's mostly pointers into itself.
fn tangled_game(edit rng: Rng) -> Text {
  var source = ""
  for function in 0..2 {
    source.add("f{function}: func {2 * function}\n")
    if function == 0 { source.add("move r0, d\n move r1, d+{4 * rng.below(8)}\n") }
    size = rng.between(2, 10)
    for line in 0..size {
      target = "l{function}_{rng.below(size + 1)}"
      source.add("l{function}_{line}: {tangled_instruction(edit rng, target)}\n")
    }

    source.add("l{function}_{size}: ret r{rng.below(3)}\n")
  }

  source.add("d:\n")
  for _ in 0..24 {
    source.add(if rng.chance(0.8) { "u32 d+{4 * rng.below(16)}\n" } else { "u32 0\n" })
  }

  source
}

fn tangled_instruction(edit rng: Rng, target: Str) -> Text {
  (a, b, c) = ("r{rng.below(3)}", "r{rng.below(3)}", "r{rng.below(4)}")
  small = 4 * rng.below(4)
  match rng.below(16) {
    0..=2 => "load32 {a}, [{b}+{small}]\n out r3"
    3 => "load{if rng.chance(0.5) { 16 } else { 8 }} r3, [{b}+{small + 16}]"
    4 | 5 => "store32 {a}, [{b}+{small}]"
    6 => "move {a}, {if rng.chance(0.7) { "d+{small}" } else { b }}"
    7 => "move {c}, {small}"
    8 | 9 => "{if rng.chance(0.7) { "add" } else { "sub" }} {c}, {if rng.chance(0.5) { c } else { b }}, {small}"
    10 => "{if rng.chance(0.8) { "add" } else { "sub" }} {a}, {b}, {c}"
    11 => "{["band", "mul", "shl", "shr"][rng.below(4)]} r3, {c}, {small}"
    12 => "call {a}, f1"
    else => "{["beq", "bne", "blt", "bge"][rng.below(4)]} {a}, {c}, {target}"
  }
}

test "unless a doubt says otherwise, a game makes only known accesses, and ports exactly" (
  seed: u64,
) {
  var rng = random.new(seed), checked = 0
  for _ in 0..60 {
    if is_ported_without_doubt(tangled_game(edit rng)) { checked += 1 }
  }

  expect checked > 0
}

// Returns false if there's a doubt, and panics if there should have been.
fn is_ported_without_doubt(source: Str) -> Bool {
  game = assembler.assemble(source)
  found = compared(game.code, game.data)
  if not found.doubts.all(line => line.starts_with("untouched")) { return false }

  known = placement.place(infer(game.code, game.data.size), game.data).accesses
  original = emulator.run(game.code, game.data, false, 200)
  if not original.accesses.all(((at, width)) => known.is_known(at, width)) { panic("{source}") }
  expect emulator.run(game.code, found.swaps.convert(game.data), true, 200) == original
  true
}

// Arbitrary sums, comparisons and loops over three masked numbers, which index one table. The
// code may name its first few bytes by their own addresses.
fn indexing_game(edit rng: Rng, addresses: Int) -> Text {
  var source = "func 0\n"
  for r in 0..3 { source.add("load8 r{r}, [r15+d+{r}]\n band r{r}, r{r}, 3\n") }

  for line in 0..10 {
    (a, b, c) = ("r{rng.below(4)}", "r{rng.below(4)}", "r{rng.below(4)}")
    (branch, target) =
      (["beq", "bne", "blt", "bge"][rng.below(4)], "l{rng.between(max(line - 3, 0), 10)}")
    source.add(
      "l{line}: " + match rng.below(12) {
        0..=2 => "add {a}, {b}, {c}\n"
        3 => "sub {a}, {b}, {c}\n"
        4 => "{["add", "sub", "mul"][rng.below(3)]} {a}, {b}, {rng.below(4)}\n"
        5 => "shl {a}, {b}, {rng.below(3)}\n"
        6 => "move {a}, {rng.below(4)}\n"
        7 => "{branch} {a}, {b}, {target}\n"
        8 | 9 => "move r4, {rng.below(8)}\n {branch} {a}, r4, {target}\n"
        else => "add r5, {a}, table+{rng.below(addresses)}\n add r5, r5, {b}\n load8 r5, [r5]\n"
      }
    )
  }

  source
    + "l10: load8 r5, [r0+table]\n ret 0\n"
    + "d: u8 {rng.below(4)}, {rng.below(4)}, {rng.below(4)}\n zero 100\n table: zero 200"
}

test "sums, comparisons and loops lose no offset that an index really takes" (seed: u64) {
  addresses = each(1, 6)
  var rng = random.new(seed), checked = 0
  for _ in 0..60 {
    source = indexing_game(edit rng, addresses)
    game = assembler.assemble(source)

    // The analysis assumes that indexes don't wrap, as one that doubles in a loop soon does.
    if emulator.run(game.code, game.data, false, 200).is_near_wrapping { continue }
    if is_ported_without_doubt(source) { checked += 1 }
  }

  expect checked > 0
}

// Puts a pointer to one of the table's first few bytes in a register, by any route.
fn pointer_into_table(edit rng: Rng, r: Str) -> Text {
  address = "table+{rng.below(8)}"
  match rng.below(7) {
    0 | 1 => "move {r}, {address}\n"
    2 => "mul {r}, r7, {rng.between(1, 3)}\n add {r}, {r}, {address}\n"
    3 => "load32 {r}, [r15+pointers+{4 * rng.below(2)}]\n"
    4 => "move r0, {address}\n call {r}, same\n"
    5 => "move {r}, {address}\n beq r7, r15, got_{r}\n move {r}, table+8\n got_{r}:\n"
    else => "move {r}, {address}\n add r8, {r}, 4\n"
      + "step_{r}: add {r}, {r}, 2\n blt {r}, r8, step_{r}\n"
  }
}

// Reads at one pointer plus a multiple of the distance between two others.
fn distance_game(edit rng: Rng) -> Text {
  var source = "func 0\n load8 r7, [r15+d]\n band r7, r7, 3\n"
  for r in ["r1", "r2", "r3"] { source.add(pointer_into_table(edit rng, r)) }

  scaled = "sub r4, r1, r2\n add r4, r4, {["r7", "0", "3"][rng.below(3)]}\n"
    + "mul r4, r4, {[1, 2, 3, 8, 12][rng.below(5)]}\n"
  source.add(match rng.below(5) {
    0 => "add r4, r3, r1\n sub r4, r4, r2\n"
    1 => "sub r4, r3, r2\n add r4, r1, r4\n"
    2 => "{scaled} add r4, r3, r4\n"
    3 => "{scaled} add r4, r4, r3\n"
    else => "{scaled} add r4, r4, table+100\n"
  })

  source
    + "load16 r5, [r4]\n out r5\n ret 0\n same: func 1\n ret r0\n"
    + "d: u8 {rng.below(4)}\n pointers: u32 table+2, table+6\n zero 200\n table: zero 400"
}

test "no access is lost without a doubt, however its address combines pointers" (seed: u64) {
  var rng = random.new(seed), checked = 0
  for _ in 0..150 {
    if is_ported_without_doubt(distance_game(edit rng)) { checked += 1 }
  }

  expect checked > 0
}

const extremes: List<Text> = [
  "0", "1", "-1", "3", "7", "31", "0x7fffffff", "0x80000000", "0x80000001", "0x40000000", "d",
  "d+5", "d+16",
]

fn extreme_instruction(edit rng: Rng) -> Text {
  (a, b, c) = ("r{rng.below(2)}", "r{rng.below(2)}", "r{rng.below(3)}")
  constant = extremes[rng.below(extremes.size)]
  operand = if rng.chance(0.6) { constant } else { c }
  opcode = machine.Opcode.all[rng.between(2, machine.Opcode.all.size - 1)]
  match opcode {
    :func | :ret | :call | :out => "call {a}, f"
    :jump | :move => "move {c}, {operand}"
    :load8 | :load16 | :load32 | :store8 | :store16 | :store32 =>
      "{opcode.name} {a}, [{b}+{constant}]"
    :beq | :bne | :blt | :bge => "{opcode.name} {a}, {c}, l{rng.below(10)}"
    else => "{opcode.name} {a}, {b}, {operand}"
  }
}

test "no constant, however extreme, stops the analysis" (seed: u64) {
  var rng = random.new(seed)
  for _ in 0..60 {
    var source = "f: func 2\n"
    for line in 0..10 { source.add("l{line}: {extreme_instruction(edit rng)}\n") }

    game = assembler.assemble("{source} ret r0\n d: u32 d, d+4, d+16, -1")
    swaps = compared(game.code, game.data).swaps
    expect swaps.convert(swaps.convert(game.data)) == game.data
  }
}

// Hints for a game whose last function has three parameters. They needn't be true.
fn any_hints(edit rng: Rng, game: assembler.Game) -> Text {
  var hinted = "{["copy", "copy", "fill"][rng.below(3)]} {game.code.size - 16}\n"
  for _ in 0..rng.below(4) {
    address = machine.data_start + 4 * rng.below(4)
    if not hinted.contains("count {address}") {
      hinted.add("count {address} {rng.between(1, 9)}\n")
    }
  }

  for offset in 0..game.code.size by 8 {
    if game.code[offset] is 0x30..=0x32 and rng.chance(0.3) { hinted.add("fill {offset}\n") }
  }

  hinted + "{machine.data_start + rng.below(12)} u{8 << rng.below(3)}"
}

test "no hints, however wrong, stop the analysis of a tangled or extreme game" (seed: u64) {
  var rng = random.new(seed)
  for _ in 0..40 {
    var source = tangled_game(edit rng)
    if rng.chance(0.3) {
      source = "f: func 2\n"
      for line in 0..10 { source.add("l{line}: {extreme_instruction(edit rng)}\n") }
      source.add("ret r0\n d: u32 d, d+4, d+16, -1\n")
    }

    for r in 0..3 {
      size = if rng.chance(0.8) {
        "{rng.below(20)}"
      } else {
        copy extremes[rng.below(extremes.size)]
      }

      source = source.replace("call r{r},", "move r2, {size}\n call r{r}, routine\n call r3,")
    }

    game = assembler.assemble("{source} routine: func 3\n ret 0")
    hinted = any_hints(edit rng, game)
    trace("{source}\n{hinted}")
    given = hints.parse(hinted, game.code, game.data.size)
    found = analyze(infer(game.code, game.data.size, hints: given), game.data)
    expect found.swaps.convert(found.swaps.convert(game.data)) == game.data

    // The plain version follows carried pointers in another order. In a tangle, that decides the
    // lengths of guesses that overlap, and the order of two lines for one offset.
    if hinted.starts_with("fill") {
      _ = compared(game.code, game.data, hinted)
    } else if not found.doubts.any(line => line.starts_with("guessed")) {
      plain = helpers.plainly(game.code, game.data, hinted)
      expect found.swaps.convert(game.data) == plain.swaps.convert(game.data)
    }
  }
}
