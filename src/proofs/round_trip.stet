// Why saved layouts read back: first as lines and words, and then as fields.
part of swaps_file

spec fn words_of(line: [u8]) -> [[u8]] {
  line.split_where(byte => separators.has(byte)).filter(word => word.size > 0)
}

spec fn is_one_line(text: [u8]) -> Bool {
  every byte in text { byte != '\n' and byte != '\r' }
}

spec fn is_word(text: [u8]) -> Bool {
  text.size > 0 and is_one_line(text) and every byte in text { not separators.has(byte) }
}

spec fn is_header_for(size: Int, line: [u8]) -> Bool {
  line.strip_prefix("layouts for ") is some(rest)
    and rest.strip_suffix(" bytes") is some(digits)
    and digits.parse_digits(10) == size
}

spec fn is_address_of(offset: Int, word: [u8]) -> Bool {
  word.starts_with("0x") and word[2..].parse_digits(16) == data_start + offset
}

spec fn is_in_range(one: Series) -> Bool {
  one.first.size is 2 | 4
    and 0 <= one.first.start <= max_data_size
    and 1 <= one.count <= max_data_size
    and (one.count == 1 or one.first.size <= one.stride <= max_data_size)
}

spec fn is_line_for(one: Series, line: [u8]) -> Bool {
  words = words_of(line)
  is_in_range(one)
    and words.size == (if one.count == 1 { 2 } else { 6 })
    and is_address_of(one.first.start, words[0])
    and words[1] == (if one.first.size == 2 { "u16" } else { "u32" })
    and (one.count == 1
      or (words[2].parse_digits(10) == one.count
        and words[3] == "times"
        and words[4] == "every"
        and words[5].parse_digits(10) == one.stride))
}

spec fn are_lines_for(size: Int, folded: [Series], lines: [[u8]]) -> Bool {
  lines.size == folded.size + 1
    and is_header_for(size, lines[0])
    and every i, one in folded { is_line_for(one, lines[i + 1]) }
}

proof fn lines_join(front: [u8], back: [u8]) {
  require front.size == 0 or front[front.size - 1] == '\n'
  decreases front.size

  claim (front + back).line_list() == front.line_list() + back.line_list()

  if front.size > 0 {
    end = front.find_or_end('\n')
    lines_join(front[end + 1..], back)
  }
}

proof fn line_is_added(text: [u8], line: [u8]) {
  require text.size == 0 or text.ends_with("\n"), is_one_line(line)

  claim (text + line + "\n").line_list() == text.line_list() + [line]
}

proof fn words_join(front: [u8], separator: u8, back: [u8]) {
  require separators.has(separator)

  claim words_of(front + [separator] + back) == words_of(front) + words_of(back)
}

proof fn a_word_is_whole(word: [u8]) {
  require is_word(word)

  claim words_of(word) == [word]
}

proof fn word_is_added(line: [u8], word: [u8]) {
  require is_word(word)

  claim words_of(line + " " + word) == words_of(line) + [word]
  claim words_of(line + ", " + word) == words_of(line) + [word]

  a_word_is_whole(word)
  words_join(line, ' ', word)
  words_join(line, ',', [])
  words_join(line + [','], ' ', word)
  prove line + ", " + word == line + [','] + [' '] + word
}

proof fn field_has_words(address: [u8], name: [u8]) {
  require is_word(address), is_word(name)

  claim words_of(address + " " + name) == [address, name] and is_one_line(address + " " + name)

  a_word_is_whole(address)
  word_is_added(address, name)
}

proof fn series_has_words(field: [u8], count: Size, stride: Size) {
  require is_one_line(field)

  spec line = field + ", " + decimal(count) + " times, every " + decimal(stride)
  claim words_of(line)
    == words_of(field) + [decimal(count), "times".bytes, "every".bytes, decimal(stride)]
  claim decimal(count).parse_digits(10) == count and decimal(stride).parse_digits(10) == stride
  claim is_one_line(line)

  number_reads_back(count, 0)
  counted = field + ", " + decimal(count)
  word_is_added(field, decimal(count))
  word_is_added(counted, "times")
  word_is_added(counted + " " + "times", "every")
  word_is_added(counted + " " + "times" + ", " + "every", decimal(stride))
  prove line == counted + " " + "times" + ", " + "every" + " " + decimal(stride)
}

spec fn are_fields_of(saved: Swaps, folded: [Series], lines: [[u8]], size: Int) -> Bool {
  saved.size() == size
    and is_folding(folded, fields_before(saved, saved.size()))
    and lines.size == folded.size
    and every i, one in folded { is_line_for(one, lines[i]) }
}

// Whether one of the series' first `count` fields starts here.
spec fn starts_at(one: Series, count: Int, at: Int) -> Bool {
  any i in 0..count { one.start_of(i) == at }
}

spec fn has_gained(before: Swaps, after: Swaps, one: Series, count: Int) -> Bool {
  after.size() == before.size() and every at in 0..after.size() {
    after.width_at(at)
      == if starts_at(one, count, at) { one.first.size } else { before.width_at(at) }
  }
}

spec fn can_add(swaps: Swaps, one: Series) -> Bool {
  is_in_range(one) and every i in 0..one.count { swaps.has_room(one.start_of(i), one.first.size) }
}

spec fn is_next(swaps: Swaps, one: Series, line: [u8]) -> Bool {
  is_line_for(one, line) and can_add(swaps, one)
}

// Whether the fields are those of these series.
spec fn has_just(swaps: Swaps, folded: [Series]) -> Bool {
  every at in 0..swaps.size() {
    (swaps.width_at(at) == 0 or any one in folded { starts_at(one, one.count, at) })
      and every one in folded {
        if starts_at(one, one.count, at) {
          0 < swaps.width_at(at) and swaps.width_at(at) == one.first.size
        }
      }
  }
}

proof fn series_is_in_range(saved: Swaps, one: Series) {
  require one.is_among(fields_before(saved, saved.size()))

  claim if saved.size() <= max_data_size { is_in_range(one) }
  claim every i in 0..one.count {
    0 <= one.start_of(i) < saved.size() and saved.width_at(one.start_of(i)) == one.first.size
  }

  prove 0 <= one.start_of(0) and one.start_of(one.count - 1) < saved.size()
  prove one.count == 1 or one.start_of(0) + one.first.size <= one.start_of(1) < saved.size()
}

proof fn next_series_fits(saved: Swaps, folded: [Series], index: Int, swaps: Swaps) {
  require is_folding(folded, fields_before(saved, saved.size())), 0 <= index < folded.size
  require swaps.size() == saved.size(), has_just(swaps, folded[..index]), is_in_range(folded[index])

  claim can_add(swaps, folded[index])

  next = folded[index]

  series_is_in_range(saved, next)
  prove every at in 0..saved.size() {
    swaps.width_at(at) == 0 or swaps.width_at(at) == saved.width_at(at)
  }

  prove every field in fields_before(saved, saved.size()), one in folded {
    one.has(field) == starts_at(one, one.count, field.start)
  }

  prove every i in 0..next.count {
    starts_at(next, next.count, next.start_of(i)) and swaps.width_at(next.start_of(i)) == 0
  }
}

proof fn series_is_added(before: Swaps, after: Swaps, folded: [Series], index: Int) {
  require 0 <= index < folded.size,
    has_just(before, folded[..index]),
    can_add(before, folded[index])
  require has_gained(before, after, folded[index], folded[index].count)

  claim has_just(after, folded[..index + 1])
}

proof fn all_series_give_the_fields(saved: Swaps, folded: [Series], swaps: Swaps) {
  require is_folding(folded, fields_before(saved, saved.size()))
  require swaps.size() == saved.size(), has_just(swaps, folded)

  claim swaps.has_same_fields(saved)
}
