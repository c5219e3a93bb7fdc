// The whole analysis, from a game's code and data to its report and the fields to swap.
import parallel
import ./doubts
import ./hints { Hints }
import ./inference { Inference, Readings }
import ./layouts
import ./machine { Damaged }
import ./outline { Outline }
import ./placement { Placement }
import ./reading
import ./swaps { Swaps }

pub data Analysis { layouts: Text, doubts: List<Text>, swaps: Swaps }

pub fn infer(
  code: [u8],
  data_size: Size,
  piece_size: Size = outline.piece_size,
  hints: Hints = Hints {},
) -> Inference fails Damaged {
  heads = Outline.of(code, piece_size)
  {
    // `cores.map` would make every loop in the program count its steps, as this uses no port.
    var readings = Readings.new(heads, (pieces, known) => parallel.map(pieces, piece => {
      (from, to) = heads.bounds(piece)
      reading.read_piece(heads, piece, code[from..to], data_size, known, hints)
    }))

    Inference { ..readings.infer(data_size), hints }
  } catch _ {
    _ = machine.decode(code)
    panic("damage to a piece is damage to the whole")
  }
}

pub fn analyze(
  take inferred: Inference,
  data: [u8],
  patience: Int = placement.usual_patience,
) -> Analysis {
  found = placement.place(inferred, data, patience)
  Analysis.of(found, Swaps.agreed_by(found.accesses))
}

pub fn Analysis.of(found: Placement, take swaps: Swaps) -> Analysis {
  (described, lines) =
    parallel.both_complete(() => layouts.describe(found), () => doubts.list(found))
  Analysis { layouts: described, doubts: lines, swaps }
}

pub fn Analysis.report(self) -> Text { with_ending("{@layouts}\n", @doubts, @swaps) }

pub fn Analysis.summary(self) -> Text { with_ending("", doubts.tally(@doubts), @swaps) }

// The report and its summary end alike, with their lines about doubts and then the totals.
fn with_ending(take text: Text, lines: [Text], swaps: Swaps) -> Text {
  text.add(if lines.is_empty() { "no doubts\n" } else { "doubts\n" })
  for line in lines { text.add("  {line}\n") }

  (fields, bytes) = swaps.totals()
  text.add("\n{fields.with_noun("field", "fields")} to swap, {bytes} of {swaps.size()} bytes\n")
  text
}
