type Offset = Int where 0 <= it < 40

test "the format, worked by hand" {
  text = "layouts for 20 bytes\n0x10000000 u32, 3 times, every 6\n0x10000012 u16\nend\n"
  swaps = decode(text, 20)
  expect swaps.convert("abcd..efgh..ijkl..mn").utf8() == "dcba..hgfe..lkji..nm"
  expect encode(swaps) == text
  expect decode(text.replace("\n", "\r\n\r\n"), 20) == swaps
}

test "saved layouts read back the same" (fields: List<(Offset, Bool)>) {
  var swaps = Swaps.empty(200)
  for (at, is_word) in fields {
    for start in at..200 by 40 {
      _ = swaps.add(start, if is_word { 4 } else { 2 })
    }
  }

  expect decode(encode(swaps), 200) == swaps
}

test "layouts that are cut short anywhere are refused" {
  text = "layouts for 8 bytes\n0x10000000 u16, 3 times, every 2\nend"
  for size in 0..text.size { expect decode(text[..size], 8) fails Mistake { .. } }
}

test "a line that can't be applied is refused" {
  expect decode("layouts for 9 bytes\nend", 8) fails Mistake { line: 1, problem: :other_size }
  for line in [
    "0x10000006 u32",
    "0x0fffffff u16",
    "0x10000001 u16",
    "0x10000004 u16, 9 times, every 0",
  ] {
    expect decode("layouts for 8 bytes\n0x10000000 u16\n{line}\nend", 8) fails Mistake {
      line: 3,
      problem: :misplaced,
    }
  }

  for line in ["0x10000000 u64", "16 u16", "0x10000000 u16, 2 times", "0xffffffffffffffffff u16"] {
    expect decode("layouts for 8 bytes\n{line}\nend", 8) fails Mistake {
      line: 2,
      problem: :bad_line,
    }
  }
}

test "a line that isn't text is refused" {
  expect decode(concat(["layouts for 8 bytes\n0x10000000 u16", [0xff], "\nend"]), 8) fails Mistake {
    line: 2,
    problem: :bad_line,
  }
}
