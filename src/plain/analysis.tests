// This folder is the analysis without its shortcuts, and with no crowded types. It shares no code
// with the program, and the tests compare the two. To change a rule, change it here first.
//
// The whole analysis, from a game's code and data to its report and the fields to swap.
import ./doubts
import ./hints { Hints }
import ./inference
import ./layouts
import ./machine { Program }
import ./placement
import ./swaps { Swaps }

pub data Analysis { layouts: Text, doubts: List<Text>, swaps: Swaps }

pub fn analyze(program: Program, data: [u8], hints: Hints) -> Analysis {
  found = placement.place(inference.infer(program, data.size, hints), data, hints)
  Analysis {
    layouts: layouts.describe(found),
    doubts: doubts.list(found),
    swaps: Swaps.agreed_by(found.accesses),
  }
}

pub fn Analysis.report(self) -> Text {
  var text = "{@layouts}\n{if @doubts.is_empty() { "no doubts" } else { "doubts" }}\n"
  for line in @doubts { text.add("  {line}\n") }

  fields = @swaps.widths.count(width => width > 0)
  bytes = @swaps.widths.sum(width => Int(width))
  text.add(
    "\n{fields.with_noun("field", "fields")} to swap, {bytes} of {@swaps.widths.size} bytes\n"
  )
  text
}

// Works from nothing but the report's text.
pub fn summary_of(report: Str) -> Text {
  lines = report.lines()
  last = lines[lines.size - 1]
  heading = lines.find("doubts") else return "no doubts\n\n{last}\n"
  names = lines[heading + 1..lines.size - 2].map(line => Text(line[..13]))
  var text = "doubts\n"
  for i, name in names {
    if not names[..i].has(name) { text.add("{name}{names.count(other => other == name)}\n") }
  }

  "{text}\n{last}\n"
}
