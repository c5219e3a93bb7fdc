import ./assembler

const code =
  assembler.assemble("func 3\n load8 r3, [r1]\n store8 r3, [r0]\n ret r0\n func 2\n ret 0").code

fn fields_in(text: Str) -> List<(Int, Int, Int?)> {
  var found = List<(Int, Int, Int?)>()
  parse(text, code, 40).each_field(40, (at, width, site) => found.push((at, width, line_at(site))))
  found
}

test "hints may have comments, blank lines and either kind of number" {
  expect fields_in("; Names.\r\n\n 0x1000000A u8, 0x2 times, every 3 ; u16\n268435492\tu32")
    == [(10, 1, 3), (13, 1, 3), (36, 4, 4)]
  expect parse("", code, 0) == Hints {}
}

test "a field belongs to the first hint that gives it" {
  expect fields_in(
    "0x10000004 u16\n0x10000000 u16, 3 times, every 4\n0x10000000 u16, 4 times, every 4\n"
      + "0x10000000 u8, 0x7fffffffffffffff times, every 0"
  ) == [(4, 2, 1), (0, 2, 2), (8, 2, 2), (12, 2, 3), (0, 1, 4)]
}

test "a malformed line is refused" {
  line = each(
    "0x10000000",
    "0x10000000 u64",
    "0x u8",
    "-1 u8",
    "0x1000000g u8",
    "0x10000000 u8 u8",
    "0x10000000 u8, 2 times",
    "0x10000000 u8, 2 times, every -1",
    "0x10000000000000000 u8",
    "end",
    "count 0x10000000",
  )
  expect parse("\n{line}", code, 40) fails Mistake { line: 2, problem: :bad_line }
}

test "fields have to be in the data, and there have to be some" {
  line = each(
    "0 u8",
    "0x0fffffff u16",
    "0x10000028 u8",
    "0x10000025 u32",
    "0x10000003 u16, 10 times, every 4",
    "0x10000000 u8, 0x7fffffffffffffff times, every 0x7fffffffffffffff",
    "0x7fffffffffffffff u8",
  )
  expect parse(line, code, 40) fails Mistake { line: 1, problem: :outside }
  expect parse("0x10000000 u8, 0 times, every 1", code, 40) fails Mistake {
    problem: :zero_count,
    ..,
  }
}

test "a count needs an address in the data, and may be repeated but not changed" {
  expect parse("count {each("0x0fffffff", "0x10000028")} 1", code, 40) fails Mistake {
    problem: :outside,
    ..,
  }

  expect parse("count 0x10000000 0", code, 40) fails Mistake { problem: :zero_count, .. }
  expect parse(
    "count 0x10000027 3\ncount 268435495 0x3\ncount 0x10000027 4",
    code,
    40,
  ) fails Mistake { line: 3, problem: :other_count }
}

test "a fill needs a function or a store" {
  expect parse("fill 0\nfill 0x10\nfill 32\nfill 0", code, 0).routines.keys() == [0, 2, 4]
  expect parse("fill {each(8, 17, 24, 48, 1 << 35)}", code, 0) fails Mistake {
    line: 1,
    problem: :bad_fill,
  }
}

test "a copy needs a function of three parameters, which no hint says is a fill" {
  expect parse("copy 0\ncopy 0x0", code, 0).routines.get(0) == :copies
  expect parse("copy {each(1, 8, 16, 32, 48)}", code, 0) fails Mistake {
    line: 1,
    problem: :bad_copy,
  }

  expect parse(each("copy 0\nfill 0", "fill 0\ncopy 0"), code, 0) fails Mistake {
    line: 2,
    problem: :other_routine,
  }
}
