import random
import ./helpers { doubt_kinds, dungeon, with_placement }

test "the example's doubts" {
  expect with_placement(dungeon, list) == [
    "conflict   0x10000048, 4 bytes: u32 at code 0x80, u8 at code 0x88",
    "guessed    0x10000040, 8 bytes: nothing limits the array of stride 2 at code 0x58",
    "untouched  0x10000007, 1 byte, 4 times, every 12",
    "untouched  0x10000036, 2 bytes",
    "untouched  0x1000003e, 2 bytes",
  ]
}

test "a series is tallied once" {
  expect tally(with_placement(dungeon, list)) == ["conflict   1", "guessed    1", "untouched  3"]
}

expect tally(List.filled(1234, Text("unused     hint 1 fits no array"))) == ["unused     1234"]

test "accesses of one width conflict if they're out of step" {
  source = "func 0\n load16 r0, [r15+a]\n load16 r0, [r15+a+1]\n ret 0\n a: zero 3"
  expect with_placement(source, list)
    == ["conflict   0x10000000, 3 bytes: u16 at code 0x8, u16 at code 0x10"]
}

test "addresses that can't be followed are listed" {
  source = """
    func 0
      load32 r0, [r15+pointer]
      load8 r1, [r0]
      bxor r0, r0, 1
      load8 r1, [r0]
      store32 r0, [r15+pointer]
      load32 r1, [r15+pointer+2]
      ret 0
    pointer: u32 12345
    """
  expect with_placement(source, list) == [
    "untraced   code 0x20 uses or passes on an address that's worked out as a number",
    "untraced   code 0x28 uses or passes on an address that's worked out as a number",
    "outside    code 0x30 reaches outside the data",
    "stray      0x10000000, 4 bytes: a pointer that leads outside the data",
  ]
}

test "a counter isn't mistaken for a pointer" {
  source = """
    func 0
      load32 r0, [r15+score]
      add r0, r0, 1
      store32 r0, [r15+score]
      move r0, 5
      store32 r0, [r15+score]
      ret 0
    score: u32 0x10000000
    """
  expect with_placement(source, list).is_empty()
}

test "a step that takes a hundred calls is still followed, and listed" {
  var source = "func 0\n move r0, a\n call r0, f0\n ret 0\n a: zero 1000\n"
  for i in 0..100 {
    source.add(
      "f{i}: func 1\n load8 r1, [r0]\n add r0, r0, 1\n call r0, f{(i + 1) % 100}\n ret 0\n"
    )
  }

  lines = with_placement(source, list)
  expect not lines.is_empty() and lines.all(line => line.starts_with("outside"))
}

test "a step that's longer than the data is outside it" {
  source = "func 0\n move r0, a\n call r0, f\n ret 0\n a: u8 0\n"
    + "f: func 1\n load8 r1, [r0]\n add r0, r0, 0x80000000\n call r0, f\n ret 0"
  expect with_placement(source, list) == ["outside    code 0x38 reaches outside the data"]
}

// Reads the lines as a person would, and returns the headings that each byte is listed under.
fn headings_by_byte(lines: [Text], size: Size) -> List<Text> {
  var headings = List.filled(size, Text())
  for line in lines {
    words = line.cut(':').0.words().list()
    first = number(words[1].trim_prefix("0x"), 16) - 0x1000_0000
    (count, stride) = if words.size == 4 {
      (1, 0)
    } else {
      (number(words[4], 10), number(words[7], 10))
    }

    for i in 0..count {
      for byte in 0..number(words[2], 10) { headings[first + i * stride + byte].add(words[0]) }
    }
  }

  headings
}

fn number(digits: Str, radix: Int) -> Int {
  digits.replace(",", "").parse_digits(radix) else panic("{digits} isn't a number")
}

test "the printed lines name each doubtful byte once, under its own heading" (seed: u64) {
  var rng = random.new(seed), source = "func 0\n load8 r0, [r15+d]\n"
  size = rng.between(1100, 1200)
  for _ in 0..rng.between(1, 6) {
    (count, stride) = (1 << rng.below(8), [4, 6, 8][rng.below(3)])
    first = rng.between(0, size - count * stride)
    source.add("band r1, r0, {count - 1}\n mul r1, r1, {stride}\n")
    source.add("load{8 << rng.below(3)} r1, [r1+d+{first}]\n")
  }

  with_placement("{source} ret 0\n d: zero {size}", found => {
    expect headings_by_byte(list(found), size) == List.filled_by(size, at => {
      Text(match found.accesses.verdict(at) {
        :agreed => ""
        :conflicting => "conflict"
        :untouched => "untouched"
      })
    })
  })
}

fn is_blurred(index: Str) -> Bool {
  doubt_kinds("func 1\n {index}\n load16 r0, [r1+d]\n ret 0\n d: zero 64").has("blurred")
}

test "a mask with a hole in it skips elements, so its array is blurred" {
  expect is_blurred("band r1, r0, {each(0x0a, 0x32)}")
  expect is_blurred("move r1, 0x32\n band r1, r1, r0")
  expect not is_blurred("band r1, r0, {each(0, 2, 0x0e, 0x30, -2)}")
}

test "paths that choose unevenly spaced offsets skip elements, so their array is blurred" {
  start = each("move r2, 0", "band r2, r0, 1\n mul r2, r2, 32")
  for (third, skips) in [(4, false), (10, true)] {
    choices = [0, 2, third].map(offset => "add r1, r2, {offset}\n")
    expect is_blurred("{start}\n {choices.join("beq r0, r15, chosen\n")} chosen:") == skips
  }
}

test "two indexes that the same paths choose may skip elements, so their array is blurred" {
  expect is_blurred("beq r0, r15, a\n move r1, 2\n move r2, 8\n a: add r1, r1, r2")
  expect not is_blurred(
    "beq r0, r15, a\n move r1, 2\n a: blt r0, r1, b\n move r2, 8\n b: add r1, r1, r2"
  )
}

test "masking an offset that's already scaled skips elements, so its array is blurred" {
  expect is_blurred("shl r1, r0, 3\n band r1, r1, 30")
  expect is_blurred("band r1, r0, 3\n mul r1, r1, 12\n band r1, r1, 28")
  expect not is_blurred("mul r1, r0, {each(1, 2, 6, 12345)}\n band r1, r1, 30")
}

test "a mask that changes nothing doesn't lengthen an array" {
  source = "func 1\n band r0, r0, 3\n mul r0, r0, 4\n band r0, r0, {each(30, 0xff, -2)}\n"
    + "load16 r0, [r0+d]\n ret 0\n d: zero 32"
  expect with_placement(source, list)
    == ["untouched  0x10000002, 2 bytes, 3 times, every 4", "untouched  0x1000000e, 18 bytes"]
}

test "two indexes that are masked from the same bits move together, so their array is blurred" {
  pair = "band r1, r0, 7\n shl r1, r1, 2\n band r2, r2, 1\n shl r2, r2, 1\n add r1, r1, r2"
  expect is_blurred("{each("move r2, r0", "add r2, r0, 1", "shr r2, r0, 2")}\n {pair}")
  expect not is_blurred("shr r2, r0, 3\n {pair}")
}
