// Reads a game's files and saves the results, with the disk and the cores all at work together.
import cores
import file_changes
import io
import parallel
import tasks
import ./analysis
import ./cells { cell_size }
import ./facts { Facts }
import ./inference { Inference }
import ./machine { Damaged }
import ./outline { Outline, piece_size }
import ./reading
import ./swaps { Swaps }
import ./swaps_file
import ./tables { Tables }

pub data Game { inferred: Inference, data: List<u8> }

pub fn read_data(path: Path) -> List<u8> { io.read(path, machine.max_data_size) }

// If the code can't be read in pieces, it's read whole. That works on a pipe, tries again if the
// file changes, and otherwise finds the first thing that's wrong.
pub fn read_game(code: Path, data: Path) -> Game fails io.Error | Damaged {
  if (read_in_pieces(code, data) catch _ { none }) is some(game) { return game }
  original = read_data(data)
  Game {
    inferred: analysis.infer(io.read(code, machine.max_code_size), original.size),
    data: original,
  }
}

type Job = read_data | read_piece(Size)
type Outcome = data(List<u8>) | facts(Facts)

// Never holds more of the code than a piece for each core.
fn read_in_pieces(code: Path, data: Path) -> Game? {
  (code_stat, data_stat) = (try io.stat(code), try io.stat(data))
  if code_stat.kind is not :file or data_stat.kind is not :file { return none }
  (file, data_size) = (io.open(code), data_stat.size)
  file.fail_if_changed(() => {
    size = file.size()
    if size > machine.max_code_size or data_size > machine.max_data_size { return none }
    heads = read_outline(file, size)
    as_written = Tables.new()
    jobs = List.filled_by(heads.pieces.size + 1, i => if i == 0 {
      Job.read_data
    } else {
      :read_piece(i - 1)
    })

    outcomes = cores.map(jobs, job => match job {
      :read_data => Outcome.data(read_data(data))
      :read_piece(piece) => Outcome.facts(read_piece(file, heads, piece, data_size, as_written))
    })

    var original = List<u8>(), pieces = List<Facts>()
    for outcome in take outcomes {
      match take outcome {
        :data(bytes) => original = bytes
        :facts(piece) => pieces.push(piece)
      }
    }

    if original.size != data_size { return none }
    inferred = inference.infer(pieces, data_size, (outdated, known) => {
      cores.map(outdated, piece => read_piece(file, heads, piece, data_size, known))
    })

    Game { inferred, data: original }
  })
}

fn read_outline(file: io.File, size: Size) -> Outline {
  offsets = List.filled_by(size.ceil_div(piece_size), piece => piece * piece_size)
  pieces = cores.map(
    offsets,
    from => outline.heads_in(read_range(file, from, min(from + piece_size, size)), from),
  )
  heads = Outline { size, piece_size, pieces }
  heads.check()
  heads
}

fn read_piece(file: io.File, heads: Outline, piece: Size, data_size: Size, known: Tables) -> Facts {
  (from, to) = heads.bounds(piece)
  reading.read_piece(heads, piece, read_range(file, from, to), data_size, known)
}

fn read_range(file: io.File, from: Size, to: Size) -> List<u8> {
  file.read_exact(from, to - from) else fail file.error(:changed)
}

// The layouts go first, so that converted data is never left without the way back. The data is
// written meanwhile, but only takes its name afterwards.
pub fn save_converted(swaps: Swaps, original: [u8], out: Path, layouts: Path?) {
  var has_begun = false
  file_changes.save_by_writer(out, writer => {
    has_begun = true
    (_, text) = parallel.both_complete(
      () => write_converted(swaps, original, edit writer),
      () => if layouts is none { Text() } else { swaps_file.encode(swaps) },
    )

    if layouts is some(path) {
      _ = tasks.all(() => writer.sync(), () => io.save(path, text))
    }
  }) catch error {
    if has_begun { fail error }

    // There can't be a writer for a device, such as /dev/null.
    if layouts is some(path) { io.save(path, swaps_file.encode(swaps)) }
    io.save(out, swaps.convert(original))
  }
}

const part_size = 1 << 18

inline fn write_converted(swaps: Swaps, original: [u8], edit writer: file_changes.Writer) {
  var part = List.filled(min(part_size, original.size), u8(0))
  for from in 0..original.size by part_size {
    part.truncate(original.size - from)
    swaps.convert_part(original, from / cell_size, edit part)
    writer.add(part)
  }
}
