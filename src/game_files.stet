// Reads a game's files and saves the results, with the disk and the cores all at work together.
import cores
import file_changes { Writer }
import io
import parallel
import ./analysis { Analysis }
import ./cells { cell_size }
import ./hints { Hints }
import ./inference { Inference, Readings }
import ./machine { Damaged }
import ./outline { Outline, piece_size }
import ./placement { Placement }
import ./reading
import ./series { Series }
import ./swaps { Swaps }
import ./swaps_file
import ./undo

pub data Game { inferred: Inference, data: List<u8> }

pub fn read_data(path: Path) -> List<u8> { io.read(path, machine.max_data_size) }

// If the code can't be read in pieces, it's read whole. That works on a pipe, tries again if the
// file changes, and otherwise finds the first thing that's wrong. Hints need the whole code too.
pub fn read_game(code: Path, data: Path, hints_file: Path?) -> Game
    fails io.Error | Damaged | hints.Mistake {
  if hints_file is none and (read_in_pieces(code, data) catch _ { none }) is some(game) {
    return game
  }

  original = read_data(data)
  whole = io.read(code, machine.max_code_size)
  given = if hints_file is some(path) {
    hints.parse(io.read(path), whole, original.size)
  } else {
    Hints {}
  }

  Game { inferred: analysis.infer(whole, original.size, hints: given), data: original }
}

// Never holds more of the code than a piece for each core.
fn read_in_pieces(code: Path, data: Path) -> Game? {
  if (try io.stat(code)).kind is not :file or (try io.stat(data)).kind is not :file { return none }
  (code_file, data_file) = (io.open(code), io.open(data))
  data_file.fail_if_changed(() => code_file.fail_if_changed(() => {
    (code_size, data_size) = (code_file.size(), data_file.size())
    if code_size > machine.max_code_size or data_size > machine.max_data_size { return none }
    var readings = read_code(code_file, code_size, data_size)
    (original, inferred) = parallel.both_complete(
      () => read_range(data_file, 0, data_size),
      () => readings.infer(data_size),
    )

    // A file in /proc has more than its size says.
    if data_file.read_exact(data_size, 1) is none {
      Game { inferred, data: original }
    } else {
      none
    }
  }))
}

fn read_code(file: io.File, size: Size, data_size: Size) -> Readings {
  heads = read_outline(file, size)
  Readings.new(heads, (pieces, known) => cores.map(pieces, piece => {
    (from, to) = heads.bounds(piece)
    reading.read_piece(heads, piece, read_range(file, from, to), data_size, known, Hints {})
  }))
}

fn read_outline(file: io.File, size: Size) -> Outline {
  require size <= machine.max_code_size

  offsets = List.filled_by(size.ceil_div(piece_size), piece => piece * piece_size)
  pieces = cores.map(
    offsets,
    from => outline.heads_in(read_range(file, from, min(from + piece_size, size)), from),
  )
  Outline.new(size, pieces)
}

fn read_range(file: io.File, from: Size, to: Size) -> List<u8> {
  claim if succeeds { result.size == to - from }

  file.read_exact(from, to - from) else fail file.error(:changed)
}

// Saves the converted data by itself.
pub fn save_converted(swaps: Swaps, original: [u8], out: Path) {
  undo.on_failure([out], () => write_files(swaps, original, out, none))
}

// The files that a convert saves.
pub data Outputs { data: Path, layouts: Path?, report: Path? }

fn Outputs.paths(self) -> List<Path> { [some(@data), @layouts, @report].filter_map(path => path) }

// Saves every output, or leaves them all as they were. Returns what's to be printed.
pub fn save_and_report(found: Placement, original: [u8], outputs: Outputs) -> Text {
  swaps = Swaps.agreed_by(found.accesses)
  undo.on_failure(
    outputs.paths(),
    () => with_report(
      outputs.report,
      () => Analysis.of(found, swaps),
      () => write_files(swaps, original, outputs.data, outputs.layouts),
    ),
  )
}

type Chore = save | report

// Makes the report and saves the other files. Returns the report, or its summary if it has a file.
// That file is written in full before the others are begun, and takes its name after them.
fn with_report(
  file: Path?,
  analyze: concurrent fn() -> Analysis,
  save_others: concurrent fn() fails io.Error,
) -> Text {
  if file is some(path) {
    found = analyze()
    save_around(path, found.report(), save_others)
    return found.summary()
  }

  // The files needn't wait for a report that's only printed.
  texts = cores.map([Chore.save, :report], chore => match chore {
    :save => {
      save_others()
      Text()
    }
    :report => analyze().report()
  })

  texts[1]
}

fn save_around(path: Path, text: Str, save_others: fn() fails io.Error) {
  is_saved = save_unless_device(path, writer => {
    writer.add(text)
    writer.sync()
    save_others()
  })

  if is_saved { return }
  io.save(path, text)
  save_others()
}

// Returns false, without calling `write`, if there can't be a writer for this path. That's so of a
// device, such as /dev/null. If there's another reason, `io.save` will give it.
inline fn save_unless_device(path: Path, write: fn(edit Writer) fails io.Error) -> Bool {
  var has_begun = false
  file_changes.save_by_writer(path, writer => {
    has_begun = true
    write(edit writer)
  }) catch error {
    if has_begun { fail error }
  }

  has_begun
}

// Both files are written in full before either takes its name. The layouts take theirs first, so
// that a crash never leaves converted data without the way back.
fn write_files(swaps: Swaps, original: [u8], out: Path, layouts: Path?) {
  // Apart from the parts, all that's saved is the whole conversion, and the layouts that made it.
  claim before io.save(path, bytes, _) {
    (path == out and bytes.size == original.size and swaps.is_converted_part(original, 0, bytes))
      or (layouts is some(wanted)
        and path == wanted
        and any folded: List<Series> { swaps_file.is_saved_as(swaps, folded, bytes) })
  }

  claim never uses Writer.add except [write_converted, write_layouts, io.save]
  claim never uses Writer.rewrite

  is_saved = save_unless_device(out, writer => {
    (_, text) = parallel.both_complete(
      () => write_converted(swaps, original, edit writer),
      () => if layouts is none { Text() } else { swaps_file.encode(swaps) },
    )

    if layouts is some(path) {
      writer.sync()
      io.save(path, text)
    }
  })

  if is_saved { return }

  // The data can't wait for the layouts, so they wait for it instead, unless they can't either.
  if layouts is some(path) {
    are_both_saved = save_unless_device(path, writer => {
      write_layouts(swaps, edit writer)
      io.save(out, swaps.convert(original))
    })

    if are_both_saved { return }
    io.save(path, swaps_file.encode(swaps))
  }

  io.save(out, swaps.convert(original))
}

inline fn write_layouts(swaps: Swaps, edit writer: Writer) {
  claim before Writer.add(_, bytes) {
    any folded: List<Series> { swaps_file.is_saved_as(swaps, folded, bytes) }
  }

  claim if succeeds { Writer.add.calls.size == 1 and Writer.add never failed }

  writer.add(swaps_file.encode(swaps))
  writer.sync()
}

const part_size = 1 << 18

inline fn write_converted(swaps: Swaps, original: [u8], edit writer: Writer) {
  // The parts that are written, end to end, are all of the converted data.
  claim before Writer.add(_, bytes) {
    swaps.is_converted_part(original, Writer.add.calls.size * part_size, bytes)
      and bytes.size == min(part_size, original.size - Writer.add.calls.size * part_size)
  }

  claim if succeeds {
    Writer.add.calls.size == original.size.ceil_div(part_size) and Writer.add never failed
  }

  claim never uses files except [Writer.add]

  var part = List.filled(min(part_size, original.size), u8(0))
  for index in 0..original.size.ceil_div(part_size) {
    invariant Writer.add.calls.size == index
    invariant index * part_size >= original.size or part.size == min(part_size, original.size)

    from = index * part_size
    part.truncate(original.size - from)
    swaps.convert_part(original, from / cell_size, edit part)
    writer.add(part)
  }
}
