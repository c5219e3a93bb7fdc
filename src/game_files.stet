// Reads a game's files and saves the results, with the disk and the cores all at work together.
import cores
import file_changes { Writer }
import io
import parallel
import ./analysis
import ./cells { cell_size }
import ./facts { Facts }
import ./hints { Hints }
import ./inference { Inference, Readings }
import ./machine { Damaged }
import ./outline { Outline, piece_size }
import ./reading
import ./series { Series }
import ./swaps { Swaps }
import ./swaps_file
import ./tables { Tables }
import ./undo

pub data Game { inferred: Inference, data: List<u8> }

pub fn read_data(path: Path) -> List<u8> { io.read(path, machine.max_data_size) }

// If the code can't be read in pieces, it's read whole. That works on a pipe, tries again if the
// file changes, and otherwise finds the first thing that's wrong. Hints need the whole code too.
pub fn read_game(code: Path, data: Path, hints_file: Path?) -> Game
    fails io.Error | Damaged | hints.Mistake {
  if hints_file is none and (read_in_pieces(code, data) catch _ { none }) is some(game) {
    return game
  }

  original = read_data(data)
  whole = io.read(code, machine.max_code_size)
  given = if hints_file is some(path) {
    hints.parse(io.read(path), whole, original.size)
  } else {
    Hints {}
  }

  Game { inferred: analysis.infer(whole, original.size, hints: given), data: original }
}

// Never holds more of the code than a piece for each core.
fn read_in_pieces(code: Path, data: Path) -> Game? {
  if (try io.stat(code)).kind is not :file or (try io.stat(data)).kind is not :file { return none }
  (code_file, data_file) = (io.open(code), io.open(data))
  data_file.fail_if_changed(() => code_file.fail_if_changed(() => {
    (code_size, data_size) = (code_file.size(), data_file.size())
    if code_size > machine.max_code_size or data_size > machine.max_data_size { return none }
    var readings = read_code(code_file, code_size, data_size)
    (original, inferred) = parallel.both_complete(
      () => read_range(data_file, 0, data_size),
      () => readings.infer(data_size),
    )

    // A file in /proc has more than its size says.
    if data_file.read_exact(data_size, 1) is none {
      Game { inferred, data: original }
    } else {
      none
    }
  }))
}

fn read_code(file: io.File, size: Size, data_size: Size) -> Readings {
  heads = read_outline(file, size)
  all = List.filled_by(heads.pieces.size, piece => piece)
  Readings.new(
    read_pieces(file, heads, all, data_size, Tables.new()),
    (outdated, known) => read_pieces(file, heads, outdated, data_size, known),
  )
}

fn read_outline(file: io.File, size: Size) -> Outline {
  require size <= machine.max_code_size

  offsets = List.filled_by(size.ceil_div(piece_size), piece => piece * piece_size)
  pieces = cores.map(
    offsets,
    from => outline.heads_in(read_range(file, from, min(from + piece_size, size)), from),
  )
  heads = Outline.new(size, pieces)
  heads.check()
  heads
}

fn read_pieces(
  file: io.File,
  heads: Outline,
  pieces: [Int],
  data_size: Size,
  known: Tables,
) -> List<Facts> {
  cores.map(pieces, piece => {
    (from, to) = heads.bounds(piece)
    reading.read_piece(heads, piece, read_range(file, from, to), data_size, known, Hints {})
  })
}

fn read_range(file: io.File, from: Size, to: Size) -> List<u8> {
  claim if succeeds { result.size == to - from }

  file.read_exact(from, to - from) else fail file.error(:changed)
}

// Saves both files, or leaves both as they were.
pub fn save_converted(swaps: Swaps, original: [u8], out: Path, layouts: Path?) {
  undo.on_failure(paths_of(out, layouts), () => write_files(swaps, original, out, layouts))
}

// Saves the report too, or leaves every file as it was. The report is written in full before the
// others are begun, and takes its name after them.
pub fn save_with_report(
  swaps: Swaps,
  original: [u8],
  out: Path,
  layouts: Path?,
  report: Path,
  text: Str,
) {
  undo.on_failure(paths_of(out, layouts) + [report], () => {
    var has_begun = false
    file_changes.save_by_writer(report, writer => {
      has_begun = true
      writer.add(text)
      writer.sync()
      write_files(swaps, original, out, layouts)
    }) catch error {
      if has_begun { fail error }

      // There can't be a writer for a device.
      io.save(report, text)
      write_files(swaps, original, out, layouts)
    }
  })
}

fn paths_of(out: Path, layouts: Path?) -> List<Path> {
  if layouts is some(path) { [out, path] } else { [out] }
}

// Both files are written in full before either takes its name. The layouts take theirs first, so
// that a crash never leaves converted data without the way back.
fn write_files(swaps: Swaps, original: [u8], out: Path, layouts: Path?) {
  // Apart from the parts, all that's saved is the whole conversion, and the layouts that made it.
  claim before io.save(path, bytes, _) {
    (path == out and bytes.size == original.size and swaps.is_converted_part(original, 0, bytes))
      or (layouts is some(wanted)
        and path == wanted
        and any folded: List<Series> { swaps_file.is_saved_as(swaps, folded, bytes) })
  }

  claim never uses Writer.add except [write_converted, write_layouts, io.save]
  claim never uses Writer.rewrite

  var has_begun = false
  file_changes.save_by_writer(out, writer => {
    has_begun = true
    (_, text) = parallel.both_complete(
      () => write_converted(swaps, original, edit writer),
      () => if layouts is none { Text() } else { swaps_file.encode(swaps) },
    )

    if layouts is some(path) {
      writer.sync()
      io.save(path, text)
    }
  }) catch error {
    if has_begun { fail error }

    // There can't be a writer for a device, such as /dev/null, so the layouts wait for it instead.
    path = layouts else return io.save(out, swaps.convert(original))
    file_changes.save_by_writer(path, writer => {
      has_begun = true
      write_layouts(swaps, edit writer)
      io.save(out, swaps.convert(original))
    }) catch second {
      if has_begun { fail second }

      // They may be going to a device too.
      io.save(path, swaps_file.encode(swaps))
      io.save(out, swaps.convert(original))
    }
  }
}

inline fn write_layouts(swaps: Swaps, edit writer: Writer) {
  claim before Writer.add(_, bytes) {
    any folded: List<Series> { swaps_file.is_saved_as(swaps, folded, bytes) }
  }

  claim if succeeds { Writer.add.calls.size == 1 and Writer.add never failed }

  writer.add(swaps_file.encode(swaps))
  writer.sync()
}

const part_size = 1 << 18

inline fn write_converted(swaps: Swaps, original: [u8], edit writer: Writer) {
  // The parts that are written, end to end, are all of the converted data.
  claim before Writer.add(_, bytes) {
    swaps.is_converted_part(original, Writer.add.calls.size * part_size, bytes)
      and bytes.size == min(part_size, original.size - Writer.add.calls.size * part_size)
  }

  claim if succeeds {
    Writer.add.calls.size == original.size.ceil_div(part_size) and Writer.add never failed
  }

  claim never uses files except [Writer.add]

  var part = List.filled(min(part_size, original.size), u8(0))
  for index in 0..original.size.ceil_div(part_size) {
    invariant Writer.add.calls.size == index
    invariant index * part_size >= original.size or part.size == min(part_size, original.size)

    from = index * part_size
    part.truncate(original.size - from)
    swaps.convert_part(original, from / cell_size, edit part)
    writer.add(part)
  }
}
