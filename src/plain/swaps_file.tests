// Writes the layouts that are saved.
import ./series { Range }
import ./swaps { Swaps }

pub fn encode(swaps: Swaps) -> Text {
  var fields = List<Range>()
  for start, width in swaps.widths {
    if width > 0 { fields.push(Range { start, size: width }) }
  }

  var text = "layouts for {swaps.widths.size} bytes\n"
  for each in series.fold(fields) {
    text.add("{series.address(each.first.start)} u{8 * each.first.size}{each.repeats()}\n")
  }

  text + "end\n"
}
