// Reports what a function makes of its parameters and its calls' results, and what it hands on.
part of flow

fn report_made(sum: Sum, to: Base, edit found: Collector) {
  sum.each_handed((from, is_pointer, _) => if from != to {
    found.add_handling(:made(from, to, is_pointer))
  })
}

// `to` is an argument, or what the function returns.
fn hand_on(sum: Sum, to: Base, edit found: Collector) {
  if sum.skips_values() {
    found.add_handling(:scaled(to))
  } else {
    report_made(sum, to, edit found)
  }
}

// Reports the sums that the edge's test has limited as a whole, and so renamed.
fn Walk.report_findings(self, edit found: Collector) {
  for finding in @findings {
    finding.each_handed((from, to) => found.add_handling(:made(from, to, false)))
  }
}

// An index that nothing limits is listed anyway, as a guess.
fn note_limited_indexes(sum: Sum, reach: Reach, field: i32, site: Site, edit found: Collector) {
  sum.each_handed((name, is_pointer, is_limited) => if is_limited {
    found.add_handed(HandedIndex { site, pointer: found.pointer(reach, field), name, is_pointer })
  })
}
