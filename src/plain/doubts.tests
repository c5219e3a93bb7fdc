// Lists the places that a person should look at before trusting the converted data.
import ./accesses { Stretch, Width }
import ./inference { Call }
import ./machine { Site }
import ./placement { Placement }
import ./series { Range }
import ./types { TypeId }

// One of the instructions or hints that disagree about some bytes.
data Witness { width: Width, phase: Int, name: Text }

// Why some bytes of the data are doubtful.
type Reason = conflict(List<Witness>) | guessed(stride: Int, site: Site) | stray | untouched

// Returns a line for each doubt, or for each series of doubts that repeat.
pub fn list(found: Placement) -> List<Text> {
  var lines = List<Text>()
  for hint in found.hints.counts {
    if not found.has_hinted_array(hint.at) {
      lines.push("unused     hint {hint.line} fits no array")
    }
  }

  for site in (
    found.uncarried + found.calls.filter(call => is_incomplete(found, call)).map(call => call.site)
  ).sorted() {
    lines.push("copied     {code(site)} may move fields that aren't converted")
  }

  for site in untraced_sites(found) {
    lines.push("untraced   {code(site)} uses or passes on an address that's worked out as a number")
  }

  for site in dereferenced_sites(found, found.blurred) {
    lines.push("blurred    {code(site)} may skip some of the elements that it's taken to reach")
  }

  for site in (dereferenced_sites(found, found.outside.keys()) + overruns(found)).sorted() {
    lines.push("outside    {code(site)} reaches outside the data")
  }

  for reason, ranges in doubtful_ranges(found) {
    for each in series.fold(ranges) {
      place = "{series.address(each.first.start)}, {each.first.size.with_noun("byte", "bytes")}"
      lines.push("{reason.label().pad_end(9)}  {place}{each.repeats()}{reason.details()}")
    }
  }

  lines
}

fn code(site: Site) -> Text { "code 0x{(Int(site) * machine.instruction_size).hex(1)}" }

fn is_incomplete(found: Placement, call: Call) -> Bool {
  for to in found.targets(call.to) {
    for end in [to, to + call.size] {
      for (back, width) in [(1, 2), (1, 4), (2, 4), (3, 4)] {
        if found.accesses.is_known(end - back, width) { return true }
      }
    }
  }

  var numbers = Set.of(found.numbers.map(((_, id)) => found.types.root(id))), size = 0
  while replace(edit size, numbers.size) < numbers.size {
    for id in numbers.keys() {
      for _, link in found.types.members(id) { _ = numbers.add(found.types.root(link.child)) }
    }
  }

  [call.to, call.from].any(
    end => found.targets(end).is_empty() and numbers.has(found.types.root(end.0))
  )
}

// Returns the copies that leave the data, unless they're listed for an array that does.
fn overruns(found: Placement) -> List<Site> {
  listed = dereferenced_sites(found, found.outside.keys())
  found.calls.filter_map(call => {
    starts = found.targets(call.to) + found.targets(call.from)
    is_inside = starts.all(at => 0 <= at <= found.accesses.size() - call.size)
    if is_inside or listed.has(call.site) { none } else { call.site }
  })
}

fn untraced_sites(found: Placement) -> List<Site> {
  var sites = (found.untraced + dereferenced_sites(found, found.numbers)).sorted()
  sites.dedup()
  sites
}

fn dereferenced_sites(found: Placement, uses: [(Site, TypeId)]) -> List<Site> {
  var sites = List<Site>()
  for (site, id) in uses {
    if found.types.is_dereferenced(id) { sites.push(site) }
  }

  sites.sort()
  sites.dedup()
  sites
}

// The reasons come in order of importance, and each one's ranges in order of their starts.
fn doubtful_ranges(found: Placement) -> Map<Reason, List<Range>> {
  var ranges = Map<Reason, List<Range>>()
  stretches = found.accesses.doubtful_stretches()
  conflicts = stretches.filter(stretch => stretch.verdict is :conflicting)
  for i, witnesses in find_witnesses(found, conflicts) {
    ranges.get_or_insert(:conflict(witnesses), []).push(range_of(conflicts[i]))
  }

  size = found.accesses.size()
  for start in 0..size {
    if found.is_stray_pointer(start) {
      ranges.get_or_insert(:stray, []).push(Range { start, size: 4 })
    }
  }

  var guesses = found.guesses()
  guesses.sort_by_int(run => min(run.first, run.offset_of(run.count - 1)))
  for run in guesses {
    start = min(run.first, run.offset_of(run.count - 1))
    range = Range { start, size: min(run.count * run.stride.abs(), size - start) }
    edit same = ranges.get_or_insert(:guessed(run.stride.abs(), run.site), [])
    if same.last() != range { same.push(range) }
  }

  for stretch in stretches {
    if stretch.verdict is :untouched {
      ranges.get_or_insert(:untouched, []).push(range_of(stretch))
    }
  }

  ranges
}

fn range_of(stretch: Stretch) -> Range {
  Range { start: stretch.start, size: stretch.end - stretch.start }
}

// For each conflict, finds an instruction for each width and alignment that it's accessed with. It
// leaves out carried accesses, since several instructions may have an equal claim to one.
fn find_witnesses(found: Placement, conflicts: [Stretch]) -> List<List<Witness>> {
  var witnesses = List.filled(conflicts.size, List<Witness>())
  var instructions = List.filled(conflicts.size, List<(Site, Int, Width)>())
  if conflicts.is_empty() { return witnesses }
  for place in found.places {
    for member, link in found.types.members(place.type_id) {
      :field(offset, width) = member else continue
      at = place.offset + offset
      if not 0 <= at <= found.accesses.size() - width { continue }
      if found.accesses.agreed_width(at) is not none { continue }
      index = conflicts.partition_point(stretch => stretch.end <= at)
      phase = (at - conflicts[index].start) % width
      edit known = instructions[index]
      if not known.any(other => (other.1, other.2) == (phase, width)) {
        known.push((link.site, phase, width))
      }
    }
  }

  for index, stretch in conflicts {
    for (site, phase, width) in instructions[index].sorted() {
      witnesses[index].push(Witness { width, phase, name: code(site) })
    }

    for field in found.hints.fields {
      if not stretch.start <= field.at < stretch.end { continue }
      witnesses[index].push_unique(Witness {
        width: field.width,
        phase: 0,
        name: "hint {field.line}",
      })
    }
  }

  witnesses
}

fn Reason.label(self) -> Str {
  match self {
    :conflict(_) => "conflict"
    :guessed(..) => "guessed"
    :stray => "stray"
    :untouched => "untouched"
  }
}

fn Reason.details(self) -> Text {
  match self {
    :conflict(witnesses) => {
      ": " + witnesses.map(witness => "u{8 * witness.width} at {witness.name}").join(", ")
    }
    :guessed(stride, site) => ": nothing limits the array of stride {stride} at {code(site)}"
    :stray => ": a pointer that leads outside the data"
    :untouched => ""
  }
}
