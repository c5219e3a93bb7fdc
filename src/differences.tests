// Random games that index a table by the difference of two inputs, and are run on every pair.
import random { Rng }
import ./assembler
import ./helpers { doubt_kinds, known_accesses }
import ./precision { real_accesses }

const table_offset = 100

// Jumps to `to` if `greater` is below `lesser`, and perhaps if they're equal.
fn check(edit rng: Rng, greater: Str, lesser: Str, to: Str) -> Text {
  match rng.below(8) {
    0 => "blt {greater}, {lesser}, {to}\n"
    1 => "bge {lesser}, {greater}, {to}\n"
    2 => "bge {greater}, {lesser}, on\n jump {to}\n on:\n"
    3 => "blt {lesser}, {greater}, on\n bne {lesser}, {greater}, {to}\n on:\n"
    4 => "add r3, {greater}, 1\n bge {lesser}, r3, {to}\n"
    5 => "shl r3, {greater}, 2\n shl r4, {lesser}, 2\n blt r3, r4, {to}\n"
    6 => "blt {greater}, {lesser}, {to}\n beq {greater}, {lesser}, {to}\n"
    else => "blt {greater}, {lesser}, {to}\n bge r1, r7, on\n out r2\n on: blt r8, r2, {to}\n"
  }
}

// Code that has nothing to do with the difference.
fn detour(edit rng: Rng) -> Text {
  match rng.below(4) {
    0 => "beq r7, r15, past\n out r7\n past:\n"
    1 => "past: add r6, r6, 1\n blt r6, r7, past\n"
    else => ""
  }
}

// Puts `table + (r1 - r2) * stride` in r0.
fn address(edit rng: Rng, stride: Int) -> Text {
  scaled = "mul r3, r1, {stride}\n mul r4, r2, {stride}\n"
  match rng.below(4) {
    0 => "sub r0, r1, r2\n mul r0, r0, {stride}\n add r0, r0, r12\n"
    1 => "{scaled} sub r0, r3, r4\n add r0, r12, r0\n"
    2 => "{scaled} add r0, r3, r12\n sub r0, r0, r4\n"
    else => "mul r3, r1, {stride}\n mul r4, r2, {-stride}\n add r0, r4, r3\n add r0, r0, r12\n"
  }
}

fn game_of(edit rng: Rng, body: Str) -> Text {
  mask = [3, 7][rng.below(2)]
  route = ["move r12, table", "load32 r12, [r15+d+2]"][rng.below(2)]
  "func 0\n {route}\n move r7, 3\n move r8, 9\n move r9, {mask + 1}\n"
    + "load8 r1, [r15+d]\n band r1, r1, {mask}\n"
    + "load8 r2, [r15+d+1]\n band r2, r2, {mask}\n {body} done: ret 0\n"
    + "d: u8 0, 0\n u32 table\n zero {table_offset - 6}\n table: zero 100"
}

fn reading(edit rng: Rng) -> Text { "load{8 << rng.below(3)} r5, [r0+{rng.below(2)}]\n" }

// Returns the accesses that the analysis finds, and those that the game really makes.
fn known_and_real(source: Str) -> (List<(Int, Int)>, List<(Int, Int)>) {
  (game, values) = (assembler.assemble(source), List.filled_by(8, n => u8(n)))
  (known_accesses(game.code, game.data), real_accesses(game.code, game.data, [values, values]))
}

test "a difference that's checked reaches just what it really does, with no doubt" (seed: u64) {
  var rng = random.new(seed)
  for _ in 0..20 {
    stride = rng.between(5, 12)
    (checked, indexed) = (check(edit rng, "r1", "r2", "done"), address(edit rng, stride))
    use = "mul r0, r0, {stride}\n add r0, r0, r12\n"
    body = match rng.below(4) {
      0 => checked + detour(edit rng) + indexed
      1 => indexed + checked + detour(edit rng)
      // The distance either way, and the distance round a ring.
      2 => "sub r0, r1, r2\n bge r1, r2, both\n sub r0, r2, r1\n both: {use}"
      else => "sub r0, r1, r2\n bge r1, r2, both\n add r0, r0, r9\n both: {use}"
    }

    trace(body)
    game = game_of(edit rng, body + reading(edit rng))
    expect not doubt_kinds(game).has("blurred")
    (known, real) = known_and_real(game)
    expect known == real
  }
}

test "any other difference that's taken to reach before its table is blurred" (seed: u64) {
  var rng = random.new(seed)
  for _ in 0..30 {
    stride = rng.between(5, 12)
    checked = match rng.below(5) {
      0 => check(edit rng, "r2", "r1", "done")
      1 => "{check(edit rng, "r1", "r2", "either")} out r1\n either:\n"
      2 => "{check(edit rng, "r1", "r2", "done")} bxor r2, r2, 1\n band r2, r2, 3\n"
      3 => "sub r1, r1, 1\n blt r1, r2, done\n"
      else => ""
    }

    // The difference may have been renamed, by a choice or a loop.
    indexed = match rng.below(4) {
      0 => "sub r0, r1, r2\n beq r1, r7, both\n move r0, 0\n both: mul r0, r0, {stride}\n"
        + "add r0, r0, r12\n"
      1 => "{address(edit rng, stride)} beq r1, r7, both\n move r0, r12\n both:\n"
      else => address(edit rng, stride)
    }

    body = checked + detour(edit rng) + indexed
    trace(body)
    game = game_of(edit rng, body + reading(edit rng))
    expect doubt_kinds(game).has("blurred")

    // Choosing between a loaded pointer and one of its elements makes a type that holds itself.
    (known, real) = known_and_real(game)
    expect real.all(access => known.has(access)) or doubt_kinds(game).has("guessed")
  }
}

test "a difference that's raised to its table's start isn't blurred" {
  var rng = random.new(0)
  raised = each("add r0, r0, 14\n load16 r5, [r0]", "load16 r5, [r0+14]")
  game = game_of(edit rng, "sub r0, r1, r2\n shl r0, r0, 1\n add r0, r0, r12\n {raised}\n")
  (known, real) = known_and_real(game)
  expect not doubt_kinds(game).has("blurred") and known == real
}
