// The whole analysis, from a game's code and data to its report and the fields to swap.
import ./doubts
import ./inference
import ./layouts
import ./machine { Program }
import ./placement
import ./swaps { Swaps }

pub data Analysis { layouts: Text, doubts: List<Text>, swaps: Swaps }

pub fn analyze(program: Program, data: [u8]) -> Analysis {
  found = placement.place(inference.infer(program, data.size), data)
  Analysis {
    layouts: layouts.describe(found),
    doubts: doubts.list(found),
    swaps: Swaps.agreed_by(found.accesses),
  }
}

pub fn Analysis.report(self) -> Text {
  var text = "{@layouts}\n{if @doubts.is_empty() { "no doubts" } else { "doubts" }}\n"
  for line in @doubts { text.add("  {line}\n") }

  (fields, bytes) = @swaps.totals()
  text.add("\n{fields.with_noun("field", "fields")} to swap, {bytes} of {@swaps.size} bytes\n")
  text
}
