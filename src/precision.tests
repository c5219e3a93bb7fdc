// An access that's known but never made would swap text, with no doubt listed. These games have so
// few inputs that the emulator can try them all, and so find every access that's real.
import random { Rng }
import ./assembler
import ./emulator
import ./helpers { doubt_kinds, known_accesses }

// Input i is the data's byte i, and `inputs[i]` has a value for each way that it can go.
type Game {
  rng: Rng,
  code: Text = "func 0\n",
  inputs: List<List<u8>> = [],
  tail: Text = "",
  tables: Int = 0,
  // A loop that's tested at its foot and runs once is taken to have no limit, as README.md says. So
  // a mask would give the array's length.
  may_mask: Bool = true,
}

fn Game.read_input(edit self, register: Str, take values: List<u8>) {
  @code.add("load8 {register}, [r15+d+{@inputs.size}]\n")
  @inputs.push(values)
}

// Puts an index in r7, r8 or r9, which a mask, a comparison, a loop or a choice limits.
fn Game.add_index(edit self, index: Int) {
  r = "r{7 + index}"
  (low, high, step) = (@rng.below(2), @rng.between(2, 4), @rng.between(1, 2))
  match @rng.below(5) {
    0 | 1 => {
      mask = u8([1, 2, 3, 5, 6, 9][@rng.below(6)])
      @read_input(r, List.filled_by(16, n => u8(n)).filter(n => n & mask == n))
      @code.add("band {r}, {r}, {mask}\n")
    }
    2 => {
      @read_input(r, List.filled_by(high + 1, n => u8(n)))
      @code.add(
        "move r4, {high}\n bge {r}, r4, skip_{r}\n move r4, {low}\n blt {r}, r4, skip_{r}\n"
      )
      @tail = "skip_{r}:\n{@tail}"
    }
    3 => {
      count = "r{10 + index}"
      if low + step >= high { @may_mask = false }
      @code.add("move {count}, {low}\n top_{r}: move {r}, {count}\n")
      @tail = "add {count}, {count}, {step}\n move r4, {high}\n blt {count}, r4, top_{r}\n{@tail}"
    }
    else => {
      @read_input("r6", List.filled_by(high, n => u8(n)))
      for choice in 0..high {
        @code.add("move {r}, {@rng.below(7)}\n move r4, {choice}\n beq r6, r4, chosen_{r}\n")
      }

      @code.add("chosen_{r}:\n")
    }
  }
}

// Replaces the index in r8 or r9 with some bits of another.
fn Game.derive_index(edit self) {
  (r, from) = [("r8", "r7"), ("r9", "r7"), ("r9", "r8")][@rng.below(3)]
  @code.add(match @rng.below(4) {
    0 => "move {r}, {from}\n"
    1 => "add {r}, {from}, {@rng.below(4)}\n"
    2 => "mul {r}, {from}, {@rng.between(2, 6)}\n"
    else => "band {r}, {from}, {@mask()}\n"
  })

  @code.add("band {r}, {r}, {@mask()}\n")
}

fn Game.add_step(edit self) {
  (a, b, c) = ("r{@rng.below(4)}", "r{@rng.below(4)}", "r{@rng.below(4)}")
  @code.add(match @rng.below(7) {
    0..=2 => "add {a}, {b}, {c}\n"
    3 => "sub {a}, {b}, {c}\n"
    4 | 5 => "{["add", "sub", "mul", "mul"][@rng.below(4)]} {a}, {b}, {@rng.below(7)}\n"
    else => "shl {a}, {b}, {@rng.below(4)}\n"
  })
}

fn Game.mask(edit self) -> Int {
  [1, 2, 3, 5, 6, 7, 12, 14, 15, 28, 31, 62, 0xff, -2][@rng.below(14)]
}

// Each access has a table of its own, since the elements of one table share all their fields.
fn Game.add_access(edit self) {
  (a, b, table) = ("r{@rng.below(2)}", "r{@rng.below(4)}", 100 + 400 * @tables)
  (load, field) = ("load{8 << @rng.below(3)} r5,", @rng.below(6))
  @tables += 1
  @code.add(match @rng.below(if @may_mask { 3 } else { 2 }) {
    0 => "{load} [{a}+d+{table + field}]\n"
    1 => "add r5, {a}, d+{table}\n add r5, r5, {b}\n {load} [r5+{field}]\n"
    else => "band r5, {a}, {@mask()}\n {load} [r5+d+{table + field}]\n"
  })
}

pub fn real_accesses(code: [u8], take data: List<u8>, inputs: [List<u8>]) -> List<(Int, Int)> {
  var real = Set<(Int, Int)>(), runs = 1
  for values in inputs { runs *= values.size }

  for run in 0..runs {
    var rest = run
    for at, values in inputs {
      data[at] = values[rest % values.size]
      rest /= values.size
    }

    ran = emulator.run(code, data, false, 10_000)
    expect ran.is_finished
    real.extend(ran.accesses)
  }

  real.keys().sorted()
}

// Steps r7 and r8 in one loop, which limits them both.
fn Game.add_twin_counts(edit self) {
  (passes, step, other) = (@rng.between(2, 4), @rng.between(1, 3), @rng.between(1, 3))
  @code.add("twins: move r4, {passes * other}\n bge r8, r4, done\n")
  @tail = "add r8, r8, {other}\n add r7, r7, {step}\n move r4, {passes * step}\n"
    + "blt r7, r4, twins\n done:"
}

fn drawn_game(seed: u64) -> Game {
  var game = Game { rng: random.new(seed) }
  if game.rng.chance(0.15) {
    game.add_twin_counts()
  } else {
    for index in 0..game.rng.between(1, 3) { game.add_index(index) }

    if game.may_mask and game.rng.chance(0.3) { game.derive_index() }
  }

  // Each pass starts from the indexes, so that no value grows without a limit.
  game.code.add("move r0, r7\n move r1, r8\n move r2, r9\n move r3, 0\n")
  for _ in 0..2 {
    for _ in 0..game.rng.below(6) { game.add_step() }
    game.add_access()
  }

  game
}

// Returns false if there's a doubt, and fails if there should have been.
pub fn has_only_real_accesses(source: Str, inputs: [List<u8>]) -> Bool {
  if doubt_kinds(source).any(kind => kind != "conflict") { return false }
  trace(source)
  game = assembler.assemble(source)
  expect known_accesses(game.code, game.data) == real_accesses(game.code, game.data, inputs)
  true
}

test "unless a doubt says otherwise, the known accesses are just the real ones" (seed: u64) {
  var rng = random.new(seed), checked = 0
  for _ in 0..60 {
    drawn = drawn_game(rng.next())
    source = "{drawn.code}{drawn.tail} ret 0\n d: zero 800"
    if has_only_real_accesses(source, drawn.inputs) { checked += 1 }
  }

  expect checked > 0
}

// Cuts some bits out of the byte in r7.
fn bit_field(edit rng: Rng, r: Str) -> Text {
  first = ["move {r}, r7", "add {r}, r7, 3", "mul {r}, r7, {rng.between(2, 5)}"][rng.below(3)]
  var code = "{first}\n"
  if rng.chance(0.6) { code.add("shr {r}, {r}, {rng.between(2, 4)}\n") }
  if rng.chance(0.2) { code.add("bxor {r}, {r}, {rng.below(8)}\n") }
  for _ in 0..rng.between(1, 2) { code.add("band {r}, {r}, {[1, 3, 7][rng.below(3)]}\n") }

  code
}

test "unless a doubt says otherwise, two fields of one byte reach every pair" (seed: u64) {
  var rng = random.new(seed), checked = 0
  for _ in 0..60 {
    source = "func 0\n load8 r7, [r15+d]\n {bit_field(edit rng, "r0")} {bit_field(edit rng, "r1")}"
      + "shl r0, r0, 3\n add r0, r0, r1\n load8 r0, [r0+d+1]\n ret 0\n d: zero 65"
    if has_only_real_accesses(source, [List.filled_by(256, n => u8(n))]) { checked += 1 }
  }

  expect checked > 0
}

test "two indexes that one loop changes move together, so their array is blurred" {
  source = "func 0\n load8 r2, [r15+d]\n band r2, r2, 2\n move r4, 8\n top: add r0, r1, r2\n"
    + "load16 r0, [r0+d+2]\n move r2, 0\n add r1, r1, 4\n blt r1, r4, top\n ret 0\n d: zero 10"
  game = assembler.assemble(source)
  real = real_accesses(game.code, game.data, [[0, 2]])
  expect real == [(0, 1), (2, 2), (4, 2), (6, 2)]
  expect known_accesses(game.code, game.data) == real + [(8, 2)]
  expect doubt_kinds(source).has("blurred")
}

// Puts an index of 0 to 3 in `r`, which is worked out from a count that starts at 0. r9 and r11
// are inputs.
fn index_from(edit rng: Rng, r: Str, count: Str, has_limit: Bool) -> Text {
  // Two checked sums that start from one input are blurred whatever the loops, as copies of it.
  input = if r == "r0" { "r11" } else { "r9" }
  match rng.below(if has_limit { 7 } else { 6 }) {
    0 => "band {r}, {count}, 3\n"
    1 => "add {r}, {count}, 4\n band {r}, {r}, 3\n"
    2 => "bxor {r}, {count}, 1\n band {r}, {r}, 3\n"
    3 => "add {r}, {count}, {input}\n band {r}, {r}, 3\n"
    4 => "move {r}, {count}\n blt {r}, r4, kept_{r}\n move {r}, 0\n kept_{r}:\n"
    5 => "add {r}, {input}, {count}\n bge {r}, r4, skip\n"
    else => "move {r}, {count}\n"
  }
}

// Reads a grid by two counts, which one loop steps together, or two loops step in turn. The rows'
// count may be a pointer.
fn grid_game(edit rng: Rng, is_nested: Bool) -> Text {
  var source = "func 0\n move r4, 4\n load8 r9, [r15+d]\n load8 r11, [r15+d+1]\n move r10, d+2\n"
  source.add(if is_nested { "row: move r8, 0\n top:\n" } else { "top: bge r7, r4, done\n" })
  is_checked = is_nested or rng.chance(0.5)
  if is_checked { source.add("bge r8, r4, done\n") }
  column = index_from(edit rng, "r1", "r8", is_checked) + "mul r1, r1, 2\n"
  if rng.chance(0.2) {
    source.add("{column} move r0, d+34\n bge r10, r0, done\n add r0, r10, r1\n load16 r5, [r0]\n")
  } else {
    // A checked sum is renamed where a later clamp's paths meet, as if they had chosen it too.
    row = index_from(edit rng, "r0", "r7", true)
    source.add(if row.contains("kept") { row + column } else { column + row })
    source.add("mul r0, r0, 8\n add r0, r0, r1\n load16 r5, [r0+d+2]\n")
  }

  next_row = "add r7, r7, 1\n add r10, r10, 8\n"
  source.add("skip: add r8, r8, 1\n {if is_nested { "" } else { next_row }}")
  for _ in 0..rng.below(3) { source.add("bge r8, r4, on\n beq r9, r8, top\n") }

  end = if is_nested { "blt r8, r4, top\n {next_row} blt r7, r4, row" } else { "jump top" }
  "{source} on: {end}\n done: ret 0\n d: zero 34"
}

test "however one loop's two counts are limited, they add no access without a doubt" (seed: u64) {
  var rng = random.new(seed)
  for _ in 0..30 {
    _ = has_only_real_accesses(grid_game(edit rng, false), [[0, 1, 2, 3], [0, 1, 2, 3]])
  }
}

test "two counts are listed just if one loop changes them both" (seed: u64, is_nested: Bool) {
  var rng = random.new(seed)
  for _ in 0..30 {
    source = grid_game(edit rng, is_nested)
    trace(source)
    expect doubt_kinds(source).count(kind => kind == "blurred") == Int(not is_nested)
  }
}
