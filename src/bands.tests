// Bands only save time, so a game that's given them at once has the plain version's answers.
import random { Rng }
import ./assembler
import ./helpers { impatiently, plainly }

// A line may name another instruction that makes the same access. That changes how conflicts fold,
// but their bytes are all those that are neither swapped nor untouched.
fn comparable(doubts: [Text]) -> List<Text> {
  var lines = doubts
    .filter(line => not line.starts_with("conflict"))
    .map(line => Text(line.cut_text(" code ").0))
  lines.dedup()
  lines
}

fn check_banded(source: Str, hinted: Str = "") {
  game = assembler.assemble(source)
  (found, plain) =
    (impatiently(game.code, game.data, 0, hinted), plainly(game.code, game.data, hinted))
  if not List
        .filled_by(game.data.size, at => at)
        .all(at => found.swaps.width_at(at) == plain.swaps.widths[at])
      or found.layouts != plain.layouts
      or comparable(found.doubts) != comparable(plain.doubts) {
    panic("{source}\n{found.report()}\n{plain.report()}")
  }
}

// Puts a multiple of the stride in r1, which may be limited, and may run backward.
fn drawn_index(edit rng: Rng, stride: Int) -> Text {
  limit = ["", "band r1, r1, 15\n", "band r1, r1, 63\n"][rng.below(3)]
  scale = if rng.chance(0.2) { "{-stride}\n add r1, r1, {12 * stride}" } else { "{stride}" }
  "load8 r1, [r15+input]\n {limit} mul r1, r1, {scale}\n"
}

// Reads many fields at r0, mostly of one width. A few words may be followed.
fn drawn_fields(edit rng: Rng, width: Int, count: Int) -> Text {
  var code = "", offset = 0
  (slip_rate, pointer_rate) = ([0.0, 0.02][rng.below(2)], [0.0, 0.0, 0.05][rng.below(3)])
  for _ in 0..count {
    code.add("load{if rng.chance(slip_rate) { 8 } else { 8 * width }} r3, [r0+{offset}]\n")
    if width == 4 and rng.chance(pointer_rate) { code.add("load16 r3, [r3]\n") }
    offset += width * [1, 1, 1, 1, 2, 5][rng.below(6)]
  }

  code
}

// Words that are mostly null, with some pointers to the targets before them.
fn drawn_words(edit rng: Rng, count: Int) -> Text {
  List
    .filled_by(count, _ => if rng.chance(0.05) {
      "u32 targets+{2 * rng.below(8)}\n"
    } else {
      "u32 0\n"
    })
    .join("")
}

test "elements that overlap give the plain answers as a band" (seed: u64) {
  var rng = random.new(seed)
  for _ in 0..10 {
    width = 1 << rng.below(3)
    stride = width * rng.between(1, 2) + Int(rng.chance(0.1))
    inner = ["", "", "band r4, r1, 1\n add r4, r4, r0\n load8 r4, [r4]\n"][rng.below(3)]
    alias = ["", "load32 r3, [r15+table+{4 * rng.below(20)}]\n load8 r3, [r3+1]\n"][rng.below(2)]
    check_banded(
      "func 0\n {drawn_index(edit rng, stride)} add r0, r1, table\n call r0, f\n {alias}"
        + "load32 r3, [r15+last]\n ret 0\n"
        + "f: func 2\n {drawn_fields(edit rng, width, 4 * stride + rng.between(17, 30))} {inner} ret 0\n"
        + "input: u32 0\n targets: zero 20\n table: {drawn_words(edit rng, rng.between(20, 200))}"
        + "last: u32 1"
    )
  }
}

test "copies that overlap give the plain answers as a band, at either end" (seed: u64) {
  var rng = random.new(seed)
  for _ in 0..5 {
    width = 1 << rng.below(3)
    stride = width * rng.between(1, 2) + Int(rng.chance(0.2))
    (size, is_source) = (4 * stride + rng.between(17, 40), rng.chance(0.5))
    (own, other, read) = if is_source { ("r1", "r0", "buffer") } else { ("r0", "r1", "table") }

    // The reads may come before the copy is found or after it, and may come by way of another copy.
    reads = match rng.below(4) {
      0 => "{drawn_index(edit rng, width)} load{8 * width} r3, [r1+{read}]\n"
      1 => "move r0, spare\n move r1, {read}\n move r2, 40\n call r0, copy\n {drawn_fields(edit rng, width, 4)}"
      else => "move r0, {read}\n {drawn_fields(edit rng, width, rng.between(1, 8))}"
    }

    // A function may make the copy, from a pointer into the element.
    copying = "move {own}, r0\n move {other}, buffer\n move r2, {size}\n call r0, copy\n"
    route = if rng.chance(0.3) {
      "add r0, r0, {stride - 1}\n call r0, inner\n"
    } else {
      copy copying
    }

    source = "func 0\n {drawn_index(edit rng, stride)} add r0, r1, table\n {route} {reads}"
      + "load32 r3, [r15+last]\n ret 0\n inner: func 1\n {copying} ret 0\n copy: func 3\n ret 0\n"
      + "input: u32 0\n targets: zero 20\n spare: zero 80\n buffer: {drawn_words(edit rng, 20)}"
      + "table: {drawn_words(edit rng, rng.between(20, 40))} last: u32 1"
    check_banded(source, "copy {assembler.assemble(source).code.size - 16}")
  }
}
