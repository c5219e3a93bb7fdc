import ./analysis { Analysis }
import ./assembler
import ./hints
import ./machine { Function }
import ./placement { Placement }
import ./plain/analysis as plain_analysis
import ./plain/hints as plain_hints
import ./plain/machine as plain_machine
import ./plain/swaps_file as plain_swaps_file
import ./swaps_file

pub const dungeon: Str = embed "../examples/dungeon.s"

// Returns the source of some text, which no conversion may change.
pub fn letters(count: Int) -> Text { List.filled_by(count, i => "u8 {65 + i}\n").join("") }

pub fn first_function(source: Str) -> Function {
  machine.decode(assembler.assemble(source).code)[0]
}

pub fn with_placement<T: Owned>(source: Str, look: fn(Placement) -> T) -> T {
  game = assembler.assemble(source)
  look(placement.place(analysis.infer(game.code, game.data.size), game.data))
}

// Returns the offset and width of each access that the analysis finds, in order.
pub fn known_accesses(code: [u8], data: [u8], hinted: Str = "") -> List<(Int, Int)> {
  given = hints.parse(hinted, code, data.size)
  known = placement.place(analysis.infer(code, data.size, hints: given), data).accesses
  List
    .filled_by(3 * data.size, i => (i / 3, 1 << (i % 3)))
    .filter(((at, width)) => known.is_known(at, width))
}

pub fn plainly(code: [u8], data: [u8], hinted: Str) -> plain_analysis.Analysis {
  plain_analysis.analyze(plain_machine.decode(code), data, plain_hints.parse(hinted))
}

// Analyzes a game, and checks that the plain version gives the same report, summary, layouts and
// data.
pub fn compared(code: [u8], data: [u8], hinted: Str = "") -> Analysis {
  given = hints.parse(hinted, code, data.size)
  found = analysis.analyze(analysis.infer(code, data.size, piece_size: 512, hints: given), data)
  plain = plainly(code, data, hinted)
  if given.routines.any((_, routine) => routine is :copies) {
    expect in_any_order(found.layouts, found.doubts) == in_any_order(plain.layouts, plain.doubts)
  } else {
    expect found.report() == plain.report()
  }

  expect found.summary() == plain_analysis.summary_of(found.report())
  expect swaps_file.encode(found.swaps) == plain_swaps_file.encode(plain.swaps)
  expect found.swaps.convert(data) == plain.swaps.convert(data)
  found
}

// The same, for a game's source.
pub fn analyzed(source: Str, hinted: Str = "") -> Analysis {
  game = assembler.assemble(source)
  compared(game.code, game.data, hinted)
}

// Returns the label of each of a game's doubts, other than untouched bytes.
pub fn doubt_kinds(source: Str) -> List<Text> {
  analyzed(source).doubts.map(line => Text(line.cut(' ').0)).filter(kind => kind != "untouched")
}

// Returns the report, having checked that the data converts to what `source` would assemble to on
// the new machine: every u16 and u32 reversed, and every other byte where it was.
pub fn check_data_and_report(source: Str, hinted: Str = "") -> Text {
  found = analyzed(source, hinted)
  if found.swaps.convert(assembler.assemble(source).data) != little_endian(source) {
    panic("the data is converted wrongly:\n{source}\n{found.report()}")
  }

  found.report()
}

// The plain version carries accesses in another order, so its types merge in another order too.
// That decides which of several instructions is named, and the order of two lines for one offset.
fn in_any_order(layouts: Str, doubts: [Text]) -> (List<Text>, List<Text>) {
  var lines = doubts.filter(line => not line.starts_with("conflict")).map(line => {
    if line.starts_with("outside") { Text("outside") } else { without_code_offsets(line) }
  })

  lines.dedup()
  (layouts.split_text("\n\n").map(record => record.lines().sorted().join("\n")), lines)
}

pub fn without_code_offsets(text: Str) -> Text {
  text.lines().map(line => line.cut_text(" at code ").0).join("\n")
}

// Each line of data has to begin with its directive.
fn little_endian(source: Str) -> List<u8> {
  var bytes = assembler.assemble(source).data, at = 0
  for line in source.lines() {
    (directive, some(values)) = line.trim().cut(' ') else continue
    width = 1 << (["u8", "u16", "u32"].find(directive) else continue)
    for _ in values.split(',') {
      bytes[at..at + width].reverse()
      at += width
    }
  }

  expect at == bytes.size
  bytes
}

// Analyzes a small game as if it were a large one.
pub fn impatiently(code: [u8], data: [u8], patience: Int, hinted: Str = "") -> Analysis {
  given = hints.parse(hinted, code, data.size)
  analysis.analyze(analysis.infer(code, data.size, hints: given), data, patience)
}
