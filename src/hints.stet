// Reads a file of hints, which say what a person knows about a game and its code doesn't show.
//
//   fill 0x170
//   copy 0x128
//   count 0x10000004 3
//   0x1000000a u16, 3 times, every 8  ; Nothing reads these.
import ./accesses { Accesses, Width }
import ./coverage { Coverage }
import ./machine { Opcode, Site, data_start, instruction_size, max_code_size }

pub table Problem | message: LogLine {
  bad_line        | "expected fill OFFSET, copy OFFSET, count ADDRESS N, or fields like \"0x10000000 u16\""
  bad_fill        | "fill needs the code offset of a func or a store"
  bad_copy        | "copy needs the code offset of a func that has three parameters"
  other_routine   | "an earlier hint says that the function does something else"
  outside         | "an address or a field is outside the data"
  zero_count      | "a count can't be 0"
  other_count     | "an earlier hint gives that address another count"
}

pub data Mistake { line: Int, problem: Problem }

Mistake is Shown {
  fn text(self) -> LogLine { "line {@line} of the hints: {@problem.message}" }
}

// `count` fields, each `stride` bytes after the one before.
pub data Fields { line: Int, first: Size, width: Width, count: Size, stride: Size }

// `lines` are those that give it.
pub data Count { elements: Int, lines: List<Int> = [] }

// What a function does, or a loop that's written in place.
pub type Routine = fills | copies

pub data Hints {
  routines: Map<Site, Routine> = Map(),  // By the site of the func or the store.
  counts: Map<Int, Count> = Map(),       // By offset in the data.
  fields: List<Fields> = [],             // In the order of their lines.
}

const separators = ascii_set(" \t,")

pub fn parse(text: [u8], code: [u8], data_size: Size) -> Hints fails Mistake {
  require code.size <= max_code_size

  claim never panics

  var found = Hints {}
  for index, written in text.lines() {
    line = index + 1
    words = written.cut(';').0.split_where(byte => separators.has(byte))
    found.add(line, words.filter(word => word.size > 0), code, data_size) catch problem {
      fail Mistake { line, problem }
    }
  }

  found
}

fn Hints.add(edit self, line: Int, words: [[u8]], code: [u8], data_size: Size) fails Problem {
  match words {
    [] => {}
    ["fill", offset] => @add_fill(number(offset), code)
    ["copy", offset] => @add_copy(number(offset), code)
    ["count", address, count] => @add_count(line, number(address), number(count), data_size)
    [address, name] =>
      @fields.push(fields_at(line, number(address), width_of(name), 1, 0, data_size))
    [address, name, count, "times", "every", stride] => @fields.push(
      fields_at(line, number(address), width_of(name), number(count), number(stride), data_size)
    )
    else => fail :bad_line
  }
}

fn Hints.add_fill(edit self, offset: Int, code: [u8]) fails Problem {
  (site, opcode) = instruction_at(offset, code) else fail :bad_fill
  if opcode is not :func | :store8 | :store16 | :store32 { fail :bad_fill }
  @add_routine(site, :fills)
}

fn Hints.add_copy(edit self, offset: Int, code: [u8]) fails Problem {
  some((site, :func)) = instruction_at(offset, code) else fail :bad_copy
  if code.get(offset + 1) != 3 { fail :bad_copy }
  @add_routine(site, :copies)
}

fn Hints.add_routine(edit self, site: Site, routine: Routine) fails Problem {
  if @routines.get_or_insert(site, routine) != routine { fail :other_routine }
}

fn instruction_at(offset: Int, code: [u8]) -> (Site, Opcode)? {
  if offset % instruction_size != 0 { return none }
  byte = try code.get(offset)
  (Site(offset / instruction_size), try Opcode.all.first_where(opcode => opcode.byte == byte))
}

fn Hints.add_count(edit self, line: Int, address: Int, elements: Int, data_size: Size)
    fails Problem {
  if not data_start <= address < data_start + data_size { fail :outside }
  if elements == 0 { fail :zero_count }
  edit known = @counts.get_or_insert(address - data_start, Count { elements })
  if known.elements != elements { fail :other_count }
  known.lines.push(line)
}

fn number(word: [u8]) -> Int fails Problem {
  claim if succeeds { result >= 0 }

  parsed = if word.strip_prefix("0x") is some(hex) {
    hex.parse_digits(16)
  } else {
    word.parse_digits(10)
  }

  parsed else fail :bad_line
}

fn width_of(name: [u8]) -> Width fails Problem {
  match name {
    "u8" => 1
    "u16" => 2
    "u32" => 4
    else => fail :bad_line
  }
}

fn fields_at(
  line: Int,
  address: Int,
  width: Width,
  count: Int,
  stride: Int,
  data_size: Size,
) -> Fields fails Problem {
  require address >= 0, count >= 0, stride >= 0

  // Fields are accepted exactly if there are some, and they're all in the data.
  claim succeeds
    == (count > 0
      and address >= data_start
      and address + (count - 1) * stride + width <= data_start + data_size)

  if count == 0 { fail :zero_count }
  first = Size.of(address - data_start) else fail :outside
  if ((count - 1).checked_mul(stride) else fail :outside) > data_size - first - width {
    fail :outside
  }

  if count == 1 or stride == 0 {
    return Fields { line, first, width, count: 1, stride: width }
  }

  Fields { line, first, width, count, stride }
}

// A hint stands in for an instruction, at a site that's after those of any code.
const sites_in_code = max_code_size / instruction_size

// Returns none if the site is an instruction's.
pub fn line_at(site: Site) -> Int? {
  if site > sites_in_code { site - sites_in_code } else { none }
}

// Visits each hinted field once, with the site of the first hint that gives it. A hint takes no
// step for the fields that it shares with an earlier one of the same stride.
pub fn Hints.each_field(self, data_size: Size, visit: fn(Size, Width, Site)) {
  if @fields.is_empty() { return }
  var covered = Coverage.new(), seen = Accesses.new(data_size)
  for Fields { line, first, width, count, stride } in @fields {
    kind = coverage.Kind { id: u32(width), stride: u32(stride), alignment: u32(first % stride) }
    for (from, to) in covered.add(kind, u32(first), u32(first + count * stride)) {
      for index in 0..(to - from) / stride {
        at = from + index * stride
        if seen.is_known(at, width) { continue }
        seen.note(at, width)
        visit(at, width, Site(sites_in_code + line))
      }
    }
  }
}
