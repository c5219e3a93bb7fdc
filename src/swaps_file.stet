// Saves the layouts as they lie in the data: the position and width of each field to swap. It's
// text, so that a person can settle a doubt by adding or removing a line.
//
//   layouts for 76 bytes
//   0x10000000 u32, 4 times, every 12
//   0x10000040 u16
//   end
part proofs/round_trip

import ./machine { data_start, max_data_size }
import ./series { Range, Series, is_folding }
import ./swap_series { fields_before }
import ./swaps { Swaps }

pub table Problem | message: LogLine {
  bad_header      | "expected \"layouts for N bytes\""
  other_size      | "the layouts are for data of another size"
  bad_line        | "expected a line like \"0x10000000 u32\" or \"0x10000000 u16, 4 times, every 12\""
  misplaced       | "a field overlaps another, or is outside the data"
  no_end          | "the last line has to be \"end\""
}

pub data Mistake { line: Int, problem: Problem }

Mistake is Shown {
  fn text(self) -> LogLine { "line {@line} of the layouts: {@problem.message}" }
}

// Whether the text has a line for each of these series, which are a folding of the saved fields.
pub spec fn is_saved_as(saved: Swaps, folded: [Series], text: [u8]) -> Bool {
  text.ends_with("end\n")
    and is_folding(folded, fields_before(saved, saved.size()))
    and text[..text.size - 1].line_list() == text[..text.size - 4].line_list() + ["end".bytes]
    and are_lines_for(saved.size(), folded, text[..text.size - 4].line_list())
}

pub proof fn saved_layouts_convert_back(swaps: Swaps, original: [u8]) {
  require original.size == swaps.size(), original.size <= max_data_size

  claim if encode(swaps) returns text and decode(text, original.size) returns back {
    back.convert(swaps.convert(original)) == original
  }

  prove every back: Swaps {
    if back.has_same_fields(swaps) { back.convert(swaps.convert(original)) == original }
  }
}

pub fn encode(swaps: Swaps) -> Text {
  require swaps.size() <= max_data_size

  claim any folded: List<Series> { is_saved_as(swaps, folded, result) }

  var text = header(swaps.size()) + "\n"
  proof line_is_added("", header(swaps.size()))
  all = swap_series.folded(swaps)
  for done, one in all {
    invariant text.ends_with("\n") and are_lines_for(swaps.size(), all[..done], text.line_list())

    proof series_is_in_range(swaps, one)
    line = line_for(one)
    proof line_is_added(text, line)
    text.add(line)
    text.add("\n")
  }

  spec body = text.bytes
  proof lines_join(body, "end")
  text.add("end\n")
  prove text[..text.size - 4] == body and text[..text.size - 1] == body + "end"
  prove is_saved_as(swaps, all, text)
  text
}

fn header(size: Size) -> Text {
  claim is_header_for(size, result) and is_one_line(result)

  "layouts for {size} bytes"
}

fn line_for(one: Series) -> Text {
  proved require is_in_range(one)

  claim is_line_for(one, result) and is_one_line(result)

  (address, name) = (address_word(one.first.start), if one.first.size == 2 { "u16" } else { "u32" })
  proof field_has_words(address, name)
  field = "{address} {name}"
  if one.count == 1 { return field }
  proof series_has_words(field, one.count, one.stride)
  "{field}, {one.count} times, every {one.stride}"
}

fn address_word(offset: Size) -> Text {
  proved require offset <= max_data_size

  claim is_address_of(offset, result) and is_word(result)

  series.address(offset)
}

pub fn decode(text: [u8], data_size: Size) -> Swaps fails Mistake {
  // What was saved is accepted, and has the same fields.
  claim every saved: Swaps, folded: List<Series> {
    if saved.size() == data_size and is_saved_as(saved, folded, text) {
      succeeds and result.has_same_fields(saved)
    }
  }

  prove if text.ends_with("end\n") { text.trim_end() == text[..text.size - 1] }
  lines = text.trim_end().lines()
  size = header_size(lines.first() else "".bytes)
    else fail Mistake { line: 1, problem: :bad_header }
  if size != data_size { fail Mistake { line: 1, problem: :other_size } }

  // Without this, a file that was cut short would silently convert only some of the data.
  if lines[lines.size - 1] != "end" { fail Mistake { line: lines.size, problem: :no_end } }
  read_fields(lines[1..lines.size - 1], data_size)
}

fn header_size(line: [u8]) -> Int? {
  claim every size: Size {
    if is_header_for(size, line) { result == size }
  }

  (try (try line.strip_prefix("layouts for ")).strip_suffix(" bytes")).parse_digits(10)
}

// `lines` are those between the header and the end.
fn read_fields(lines: [[u8]], data_size: Size) -> Swaps fails Mistake {
  claim every saved: Swaps, folded: List<Series> {
    if are_fields_of(saved, folded, lines, data_size) { succeeds and result.has_same_fields(saved) }
  }

  var swaps = Swaps.empty(data_size)
  for index, line in lines {
    invariant every saved: Swaps, folded: List<Series> {
      if are_fields_of(saved, folded, lines, data_size) { has_just(swaps, folded[..index]) }
    }

    spec before = swaps
    prove every saved: Swaps, folded: List<Series> {
      if are_fields_of(saved, folded, lines, data_size) { is_next(before, folded[index], line) }
    } by {
      next_series_fits(saved, folded, index, before)
    }

    add_line(edit swaps, line) catch problem { fail Mistake { line: index + 2, problem } }
    prove every saved: Swaps, folded: List<Series> {
      if are_fields_of(saved, folded, lines, data_size) { has_just(swaps, folded[..index + 1]) }
    } by {
      series_is_added(before, swaps, folded, index)
    }
  }

  prove every saved: Swaps, folded: List<Series> {
    if are_fields_of(saved, folded, lines, data_size) { swaps.has_same_fields(saved) }
  } by {
    all_series_give_the_fields(saved, folded, swaps)
  }

  swaps
}

fn add_line(edit swaps: Swaps, line: [u8]) fails Problem {
  claim swaps.size() == old swaps.size()
  claim every saved: Series {
    if is_next(old swaps, saved, line) {
      succeeds and has_gained(old swaps, swaps, saved, saved.count)
    }
  }

  one = parse_line(line) else return
  add_series(edit swaps, one)
}

fn add_series(edit swaps: Swaps, one: Series) fails Problem {
  proved require one.first.size is 2 | 4, one.count >= 0

  claim swaps.size() == old swaps.size()
  claim if can_add(old swaps, one) { succeeds and has_gained(old swaps, swaps, one, one.count) }

  for i in 0..one.count {
    invariant has_gained(old swaps, swaps, one, i)

    prove if can_add(old swaps, one) { swaps.has_room(one.start_of(i), one.first.size) }
    if not swaps.add(one.first.start + i * one.stride, u8(one.first.size)) { fail :misplaced }
  }
}

const separators = ascii_set(" \t,")

// Returns none for a blank line.
fn parse_line(line: [u8]) -> Series? fails Problem {
  claim if succeeds and result is some(one) { one.first.size is 2 | 4 and one.count >= 0 }
  claim every saved: Series {
    if is_line_for(saved, line) {
      succeeds
        and result == Series { ..saved, stride: if saved.count == 1 { 0 } else { saved.stride } }
    }
  }

  words = line.split_where(byte => separators.has(byte)).filter(word => word.size > 0)
  (address, name, count, stride) = match words {
    [] => return none
    [address, name] => (address, name, 1, 0)
    [address, name, count, "times", "every", stride] =>
      (address, name, number(count, 10), number(stride, 10))
    else => fail :bad_line
  }

  start = number(address.strip_prefix("0x") else fail :bad_line, 16) - data_start
  size = match name {
    "u16" => 2
    "u32" => 4
    else => fail :bad_line
  }

  Series { first: Range { start, size }, count, stride }
}

fn number(digits: [u8], radix: Int) -> Int fails Problem {
  digits.parse_digits_max(radix, u32.max_value()) else fail :bad_line
}
