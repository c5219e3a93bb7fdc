// What a file of hints says. It has to have no mistakes.
import ./accesses { Width }
import ./machine { Site, data_start }

pub data Field { line: Int, at: Int, width: Width }

pub data Count { line: Int, at: Int, count: Int }

pub data Hints {
  fields: List<Field> = [],
  counts: List<Count> = [],
  fills: List<Site> = [],
  copies: List<Site> = [],
}

pub fn parse(text: Str) -> Hints {
  var found = Hints {}
  for index, written in text.lines() {
    match written.cut(';').0.replace(",", " ").words().list() {
      [] => {}
      ["fill", offset] => found.fills.push(Site(number(offset) / 8))
      ["copy", offset] => found.copies.push(Site(number(offset) / 8))
      ["count", address, count] => found.counts.push(Count {
        line: index + 1,
        at: number(address) - data_start,
        count: number(count),
      })
      [address, name] => found.add_field(index + 1, number(address), name)
      [address, name, count, "times", "every", stride] => for i in 0..number(count) {
        found.add_field(index + 1, number(address) + i * number(stride), name)
      }
      else => panic("{written} isn't a hint")
    }
  }

  found
}

fn Hints.add_field(edit self, line: Int, address: Int, name: Str) {
  (at, width) = (address - data_start, number(name[1..]) / 8)
  if not @fields.any(field => field.at == at and field.width == width) {
    @fields.push(Field { line, at, width })
  }
}

fn number(word: Str) -> Int {
  parsed = if word.starts_with("0x") { word[2..].parse_digits(16) } else { word.to_int() }
  parsed else panic("{word} isn't a number")
}
