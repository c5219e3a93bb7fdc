// A crowded type is placed coarsely, but that never swaps more than the plain version does.
import random { Rng }
import ./assembler
import ./helpers { impatiently }

// Its handlers move a cursor on through `script`, by these distances.
fn handlers(steps: [Int], reads: Str) -> Text {
  "func 0\n load32 r0, [r15+cursor]\n {reads}\n"
    + steps.map(step => "add r1, r0, {step}\n store32 r1, [r15+cursor]\n").join("")
}

fn doubts(steps: [Int], reads: Str) -> List<Text> {
  game = assembler.assemble(
    "{handlers(steps, reads)} load32 r1, [r15+last]\n ret 0\n"
      + "cursor: u32 script\n script: zero 400\n last: u32 1"
  )
  impatiently(game.code, game.data, 20).doubts
}

test "a crowd is one conflict and one guess, which end where its steps can't land" {
  expect doubts([8, 12, 16], "load16 r1, [r0]") == [
    "conflict   0x10000004, 400 bytes: u16 at code 0x10",
    "guessed    0x10000004, 400 bytes: nothing limits the array of stride 1 at code 0x10",
  ]
  expect doubts([2, 4, 6], "load16 r1, [r0]")[0].starts_with("conflict   0x10000004, 404 bytes")
}

test "a crowd that has a pointer, or reaches backward, covers all the data" {
  reads = each("load32 r1, [r0]\n load16 r1, [r1]", "load16 r1, [r0-2]")
  expect doubts([8, 12, 16], reads)[0].starts_with("conflict   0x10000000, 408 bytes")
}

test "a crowd names the instruction that indexes it, before one of the same width that doesn't" {
  expect doubts(
    [8, 12, 16],
    "load8 r1, [r0]\n load32 r1, [r0]\n out r1\n load8 r2, [r0]\n add r2, r2, r0\n store8 r1, [r2]",
  )[0].ends_with(": u32 at code 0x18, u8 at code 0x38")
}

test "a type that has just two strides, in either direction, isn't crowded" {
  expect not doubts([4, -4, 8], "load32 r1, [r0]").any(line => line.starts_with("conflict"))
}

fn drawn_reads(edit rng: Rng) -> Text {
  var code = ""
  for _ in 0..rng.between(1, 3) {
    (load, offset) = ("load{8 << rng.below(3)} r1,", [0, 0, 0, 2, 4, 20][rng.below(6)])
    code.add(match rng.below(14) {
      0 => "load32 r1, [r0+{offset}]\n load16 r1, [r1]\n"
      1 => "{load} [r0-4]\n"
      2..=4 =>
        "load8 r1, [r15+objects]\n shl r1, r1, {rng.below(3)}\n add r1, r1, r0\n {load} [r1]\n"
      5 => "add r1, r0, {offset}\n store32 r1, [r15+part]\n load32 r1, [r15+part]\n {load} [r1]\n"
      6 =>
        "move r5, r0\n move r1, r0\n move r0, objects\n move r2, 4\n call r0, copy\n move r0, r5\n"
      else => "{load} [r0+{offset}]\n"
    })
  }

  code
}

// Returns the code that uses some other objects, and their data.
fn drawn_objects(edit rng: Rng, name: Str) -> (Text, Text) {
  var code = "", data = ""
  for i in 0..rng.below(6) {
    (label, load) = ("{name}{i}", "load{8 << rng.below(3)} r1,")
    code.add(match rng.below(8) {
      0 => "load32 r1, [r15+{label}]\n {load} [r1]\n"
      1 => "load8 r1, [r15+objects]\n shl r1, r1, 2\n {load} [r1+{label}]\n"
      2 => "move r0, {label}\n move r1, objects+4\n move r2, 4\n call r0, copy\n"
      else => "{load} [r15+{label}]\n"
    })

    word = ["0", "0", "7", "objects+{4 * rng.below(4)}"][rng.below(4)]
    data.add("{label}: u32 {word}\n zero {[0, 0, 0, 4, 30][rng.below(5)]}\n")
  }

  (code, data)
}

test "however a type is crowded, nothing more is swapped" (seed: u64) {
  var rng = random.new(seed), crowded = 0
  for _ in 0..20 {
    unit = 1 << rng.below(3)
    steps = List.filled_by(rng.between(3, 5), i => unit * (2 * i + rng.between(1, 2) + 1))
    ((uses, before), (more_uses, after)) =
      (drawn_objects(edit rng, "a"), drawn_objects(edit rng, "b"))
    source =
      "{handlers(steps, drawn_reads(edit rng))} {uses} {more_uses} ret 0\n copy: func 3\n ret 0\n"
        + "cursor: u32 script\n part: u32 0\n objects: zero 16\n {before} script: zero 160\n {after}"
    game = assembler.assemble(source)
    hinted = "copy {game.code.size - 16}\n"
      + if rng.chance(0.1) { "count 0x10000020 9" } else { "" }
    exact = helpers.plainly(game.code, game.data, hinted).swaps.widths
    coarse = impatiently(game.code, game.data, rng.between(10, 40), hinted)
    for at, width in exact {
      if not [0, Int(width)].has(coarse.swaps.width_at(at)) { panic("{source}\n{coarse.report()}") }
    }

    crowded += Int(coarse.doubts.any(line => line.contains("array of stride 1 ")))
  }

  expect crowded > 0
}
