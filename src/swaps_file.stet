// Saves the layouts as they lie in the data: the position and width of each field to swap. It's
// text, so that a person can settle a doubt by adding or removing a line.
//
//   layouts for 76 bytes
//   0x10000000 u32, 4 times, every 12
//   0x10000040 u16
//   end
import ./machine { data_start }
import ./series
import ./swap_series
import ./swaps { Swaps }

pub table Problem | message: LogLine {
  bad_header      | "expected \"layouts for N bytes\""
  other_size      | "the layouts are for data of another size"
  bad_line        | "expected a line like \"0x10000000 u32\" or \"0x10000000 u16, 4 times, every 12\""
  misplaced       | "a field overlaps another, or is outside the data"
  no_end          | "the last line has to be \"end\""
}

pub data Mistake { line: Int, problem: Problem }

Mistake is Shown {
  fn text(self) -> LogLine { "line {@line} of the layouts: {@problem.message}" }
}

pub fn encode(swaps: Swaps) -> Text {
  var text = "layouts for {swaps.size()} bytes\n"
  for each in swap_series.folded(swaps) {
    text.add("{series.address(each.first.start)} u{8 * each.first.size}{each.repeats()}\n")
  }

  text + "end\n"
}

pub fn decode(text: [u8], data_size: Size) -> Swaps fails Mistake {
  lines = text.trim_end().lines()
  size = header_size(lines.first() else "".bytes)
    else fail Mistake { line: 1, problem: :bad_header }
  if size != data_size { fail Mistake { line: 1, problem: :other_size } }

  // Without this, a file that was cut short would silently convert only some of the data.
  if lines[lines.size - 1] != "end" { fail Mistake { line: lines.size, problem: :no_end } }
  var swaps = Swaps.empty(data_size)
  for index in 1..lines.size - 1 {
    add_line(edit swaps, lines[index]) catch problem { fail Mistake { line: index + 1, problem } }
  }

  swaps
}

fn header_size(line: [u8]) -> Int? {
  (try (try line.strip_prefix("layouts for ")).strip_suffix(" bytes")).parse_digits(10)
}

const separators = ascii_set(" \t,")

fn add_line(edit swaps: Swaps, line: [u8]) fails Problem {
  words = (line.utf8() else fail :bad_line).split_in(separators).filter(word => not word.is_empty())
  (address, name, count, stride) = match words {
    [] => return
    [address, name] => (address, name, 1, 0)
    [address, name, count, "times", "every", stride] =>
      (address, name, number(count, 10), number(stride, 10))
    else => fail :bad_line
  }

  first = number(address.strip_prefix("0x") else fail :bad_line, 16) - data_start
  width: u8 = match name {
    "u16" => 2
    "u32" => 4
    else => fail :bad_line
  }

  for i in 0..count {
    if not swaps.add(first + i * stride, width) { fail :misplaced }
  }
}

fn number(digits: Str, radix: Int) -> Int fails Problem {
  digits.parse_digits_max(radix, u32.max_value()) else fail :bad_line
}
