import random
import ./analysis { Analysis }
import ./assembler
import ./helpers { analyzed }

// Analyzes a function that may call `copy`, and its data.
fn with_copy(body: Str, data: Str, more_hints: Str = "") -> Analysis {
  source =
    "func 3\n {body}\n ret 0\n copy: func 3\n load8 r3, [r1]\n store8 r3, [r0]\n ret r0\n {data}"
  analyzed(source, "{more_hints}\ncopy {assembler.assemble(source).code.size - 32}")
}

fn copying(to: Str, from: Str, size: Int) -> Text {
  "move r0, {to}\n move r1, {from}\n move r2, {size}\n call r0, copy\n"
}

// Draws the fields to swap, with a dot for every other byte.
fn Analysis.picture(self) -> Text {
  var text = ""
  while text.size < @swaps.size() {
    width = @swaps.width_at(text.size)
    text += if width == 0 { Text(".") } else { "{width}".pad_end(width, '-') }
  }

  text
}

test "accesses are carried along a chain in any order, but never to the destination" {
  (first, second) = (copying("b", "a", 8), copying("c", "b", 8))
  reads = "load32 r3, [r15+c]\n load16 r3, [r15+b+4]\n load16 r3, [r15+a+6]"
  found =
    with_copy(each(first + second, second + first) + reads, "a: zero 8\n b: zero 8\n c: zero 8")
  expect found.picture() == "4---2-2-4---2-..4---...."
}

test "an access anywhere that the destination leads counts everywhere that the source does" {
  body =
    "band r0, r0, 4\n add r0, r0, slots\n band r1, r1, 4\n load32 r1, [r1+pointers]\n move r2, 4\n"
      + "call r0, copy\n load16 r3, [r15+slots+6]"
  found = with_copy(body, "slots: zero 8\n pointers: u32 a, b\n a: zero 4\n b: zero 4")
  expect found.picture() == "......2-4---4---..2-..2-"
  expect found.layouts == "globals\n  0x10000006  u16\n  0x10000008  u32[2], stride 4\n"
}

test "a copy that overlaps itself carries an access all the way along" {
  found = with_copy(copying("a", "a+4", 12) + "load16 r3, [r15+a]", "a: zero 20")
  expect found.picture() == "2-..2-..2-..2-......"
}

test "a pointer that's in the source, or is stored there, is followed as the destination's is" {
  body =
    "move r3, y\n store32 r3, [r15+a]\n {copying("b", "a", 4)} load32 r3, [r0]\n load16 r3, [r3]"
  expect with_copy(body, "a: u32 x\n b: u32 0\n x: zero 4\n y: zero 4").picture()
    == "4---4---2-..2-.."
}

test "a word that's followed only at the source stays a number at the destination" {
  body = "{copying("b", "a", 4)} load32 r3, [r0]\n load32 r3, [r15+a]\n load16 r3, [r3]"
  found = with_copy(body, "a: u32 x\n b: u32 {each("y", "7")}\n x: zero 2\n y: zero 2")
  expect found.picture() == "4---4---2-.." and found.doubts == ["untouched  0x1000000a, 2 bytes"]
}

test "a conflict names the instruction or the hint that made the carried access" {
  body = "{copying("b", "a", 4)} {copying("c", "b", 4)} load16 r3, [r0]\n load32 r3, [r15+a]"
  expect with_copy(body, "a: zero 4\n b: zero 4\n c: zero 4", "0x1000000b u8").doubts[0]
    == "conflict   0x10000000, 4 bytes: u16 at code 0x48, u32 at code 0x50, u8 at hint 1"
}

test "a table that's only copied is guessed up to a stray pointer, and may be given a count" {
  body = "mul r1, r1, 4\n add r1, r1, a\n move r0, b\n move r2, 4\n call r0, copy\n load32 r3, [r0]\n load16 r3, [r3]"
  data = "b: zero 4\n x: zero 2\n a: u32 x, 0, 77"
  found = with_copy(body, data)
  expect found.picture() == "4---2-4---4---...."
  expect found.doubts[0]
    == "guessed    0x10000006, 8 bytes: nothing limits the array of stride 4 at code 0x28"
  expect with_copy(body, data, "count 0x10000006 1").doubts == ["untouched  0x1000000a, 8 bytes"]
}

test "a guess takes in only whole elements of a table that's copied" {
  body = "mul r1, r1, 4\n add r1, r1, a\n move r0, b\n move r2, 4\n call r0, copy\n load16 r3, [r0]"
  expect with_copy(body, "a: zero 10\n b: zero 4").picture() == "2-..2-....2-.."
}

test "nothing is carried without a constant size and two traced pointers" {
  slip = each("move r2, r3", "move r1, 4", "move r0, 0", "load16 r1, [r15+b]")
  body = "band r3, r2, 3\n move r0, b\n move r1, a\n move r2, 2\n {slip}\n call r0, copy\n load16 r3, [r15+b]"
  expect with_copy(body, "a: zero 2\n b: zero 2").doubts == [
    "copied     code 0x30 may move fields that aren't converted",
    "untouched  0x10000000, 2 bytes",
  ]
}

test "an access that either end cuts isn't carried, and each call that cuts one is listed once" {
  reads = "load32 r3, [r15+b]\n load16 r3, [r15+b+4]\n load16 r3, [r15+b+6]"
  found = with_copy(
    copying("b+2", "a+2", 5)
      + copying("b+2", "a+2", 4)
      + copying("b+4", "a+4", 2)
      + copying("b+1", "a", 0)
      + reads,
    "a: zero 8\n b: zero 8",
  )
  expect found.picture() == "....2-..4---2-2-"
  expect found.doubts.filter(line => not line.starts_with("untouched")) == [
    "copied     code 0x20 may move fields that aren't converted",
    "copied     code 0x40 may move fields that aren't converted",
  ]
}

test "an access that was carried or hinted may be cut too" {
  body = copying("b", "a", 1) + copying("c", "b", 2)
  expect with_copy(
    body,
    "a: zero 2\n b: zero 2\n c: zero 2",
    "{each("0x10000002", "0x10000004")} u16",
  ).doubts[0] == "copied     code 0x20 may move fields that aren't converted"
}

test "a copy that leaves the data is listed, and carries what's inside" {
  size = each(6, 0x1000_0000, -1)
  found = with_copy(
    copying("b", "a", size) + "load16 r3, [r0]\n load16 r3, [r0+4]",
    "b: zero 6\n a: zero 5",
  )
  expect found.picture() == "2-..2-2-..."
    and found.doubts[0] == "outside    code 0x20 reaches outside the data"
}

test "a pointer that's handed in as a number is untraced, but a null one isn't" {
  route = each(
    "move r1, 8\n call r0, inner",
    "load32 r1, [r15+8]\n call r0, inner",
    "add r1, r15, 8\n call r0, outer",
  )
  rest =
    "ret 0\n inner: func 2\n move r0, b\n move r2, 2\n call r0, copy\n load16 r3, [r0]\n ret 0\n"
      + "outer: func 2\n load32 r1, [r1+4]\n call r0, inner"
  doubts = with_copy("{route}\n {rest}", "b: zero 2").doubts
  expect doubts.size == 2 and doubts[1].starts_with("untraced")
  expect doubts[0] == "copied     code 0x38 may move fields that aren't converted"
  expect with_copy("move r1, 0\n call r0, inner\n {rest}", "b: zero 2").doubts.is_empty()
}

test "a source that's stray or blurred is listed as that" {
  rest = "move r0, b\n move r2, 2\n call r0, copy\n load16 r3, [r0]"
  expect with_copy("load32 r1, [r15+a]\n {rest}", "a: u32 5\n b: zero 2").doubts
    == ["stray      0x10000000, 4 bytes: a pointer that leads outside the data"]
  expect with_copy("band r1, r1, 10\n add r1, r1, a\n {rest}", "a: zero 12\n b: zero 2").doubts
    == ["blurred    code 0x28 may skip some of the elements that it's taken to reach"]
}

test "copies that overlap carry just what each would alone" {
  (start, size) = (each(0..8), each(1..8))
  reads = "load32 r3, [r15+b+{each(0..5)}]\n"
  both = with_copy(
    copying("b+1", "a+1", 4) + copying("b+{start}", "a+{start}", size) + reads,
    "a: zero 16\n b: zero 16",
  )
  alone = [copying("b+1", "a+1", 4), copying("b+{start}", "a+{start}", size)].map(
    call => with_copy(call + reads, "a: zero 16\n b: zero 16").picture()
  )

  expect both.picture() == alone.max()
}

test "a guess at a byte offset takes in only those whose copied bytes fit" {
  body = "load32 r1, [r15+position]\n add r1, r1, music\n move r0, buffer\n move r2, 8\n"
    + "call r0, copy\n load32 r3, [r15+position]\n band r3, r3, 7\n load8 r3, [r3+buffer]\n load32 r3, [r15+score]"
  found = with_copy(body, "position: u32 0\n buffer: zero 8\n music: zero 20\n score: u32 1")
  expect found.picture() == "4---{".".repeat(28)}4---"
  expect found.doubts
    == ["guessed    0x1000000c, 13 bytes: nothing limits the array of stride 1 at code 0x28"]
}

test "a guess takes in just the elements whose copied bytes fit, whatever their sizes" (seed: u64) {
  var rng = random.new(seed)
  for _ in 0..20 {
    (stride, size) = (rng.between(1, 9), rng.between(1, 24))
    offset = rng.below(2) * rng.below(stride)
    length = stride + offset + size + rng.below(30)
    (own, other) = [("r0", "r1"), ("r1", "r0")][rng.below(2)]

    // The copy may be made by a function that's handed a pointer into the element.
    call = "move {own}, r0\n move {other}, buffer\n move r2, {size}\n call r0, copy\n"
    route = ["", "call r0, inner\n ret 0\n inner: func 1\n"][rng.below(2)]
    has_score = rng.chance(0.7)
    body = "{if has_score { "load32 r3, [r15+table+{length}]" } else { "" }}\n"
      + "mul r0, r0, {stride}\n add r0, r0, table\n add r0, r0, {offset}\n {route} {call}"
    trace(body)
    found = with_copy(body, "buffer: zero 24\n table: zero {length + 4 * Int(has_score)}")
    count = (length - offset - size) / stride + 1
    bytes = min(count * stride, length + 4 * Int(has_score)).with_noun("byte", "bytes")
    expect found.doubts[0].starts_with("guessed    0x10000018, {bytes}:")
  }
}

test "a pointer to one of its own elements doesn't end a guess that copies several at a time" {
  body = "shl r1, r1, 2\n add r1, r1, a\n store32 r1, [r15+at]\n load32 r1, [r15+at]\n move r0, b\n"
    + "move r2, 12\n call r0, copy"
  found = with_copy(body, "at: u32 a+{4 * each(0..8)}\n a: zero 40\n b: zero 12")
  expect found.doubts[0].starts_with("guessed    0x10000004, 32 bytes:")
}
