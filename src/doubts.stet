// Lists the places that a person should look at before trusting the converted data.
import ./accesses { Width }
import ./copies
import ./hints
import ./machine { Site }
import ./placement { Placement }
import ./series { Range, Series }
import ./stretches { Kind }
import ./types { TypeId }

// One of the instructions or hints that disagree about some bytes.
data Witness { width: Width, phase: Int, site: Site }

// Why some bytes of the data are doubtful.
type Reason = conflict(List<Witness>) | guessed(stride: Int, site: Site) | stray | untouched

data Doubt { reason: Reason, bytes: Series }

// The word that a doubt's line begins with.
type Label = unused | copied | untraced | blurred | outside | conflict | stray | guessed | untouched

// Pads a label, so that what follows it lines up in the report and the summary.
fn padded(label: Str) -> Text { label.pad_end(11) }

// Returns a line for each doubt, or for each series of doubts that repeat.
pub fn list(found: Placement) -> List<Text> {
  var lines =
    found.unused_hints().map(line => "{padded(Label.unused.name)}hint {line} fits no array")
  add_sites(edit lines, :copied, copies.incomplete(found), "may move fields that aren't converted")
  add_sites(
    edit lines,
    :untraced,
    found.untraced + dereferenced_sites(found, found.numbers),
    "uses or passes on an address that's worked out as a number",
  )
  add_sites(
    edit lines,
    :blurred,
    dereferenced_sites(found, found.blurred),
    "may skip some of the elements that it's taken to reach",
  )
  add_sites(
    edit lines,
    :outside,
    dereferenced_sites(found, found.outside.keys()) + copies.outside(found),
    "reaches outside the data",
  )
  for doubt in doubtful_bytes(found) { lines.push(doubt.reason.line(doubt.bytes)) }

  lines
}

// Adds a line for each of these instructions, in order and just once.
fn add_sites(edit lines: List<Text>, label: Label, take sites: List<Site>, remark: Str) {
  sites.sort()
  sites.dedup()
  start = padded(label.name)
  for site in sites { lines.push("{start}{code(site)} {remark}") }
}

// Returns a line for each kind of doubt in `list`'s lines, in their order, with how many it has.
pub fn tally(lines: [Text]) -> List<Text> {
  count_by_label(lines).map((label, count) => "{padded(label)}{count}")
}

fn count_by_label(lines: [Text]) -> Map<Text, Int> {
  // A word is there just if it begins a line, and its number is how many it begins.
  claim every label: Text { is_counted(result, lines, label) }

  var counts = Map<Text, Int>()
  for line in lines { counts.increment(line.cut(' ').0) }

  counts
}

spec fn is_counted(counts: Map<Text, Int>, lines: [Text], label: Text) -> Bool {
  count = lines.count(line => line.cut(' ').0 == label)
  counts.get(label) == if count == 0 { none } else { count }
}

fn code(site: Site) -> Text { "code 0x{(Int(site) * machine.instruction_size).hex(1)}" }

fn Witness.text(self) -> Text {
  "u{8 * @width} at {if hints.line_at(@site) is some(line) { "hint {line}" } else { code(@site) }}"
}

fn dereferenced_sites(found: Placement, uses: [(Site, TypeId)]) -> List<Site> {
  uses.filter_map(((site, id)) => if found.types.is_dereferenced(id) { site } else { none })
}

// The reasons come in order of importance.
fn doubtful_bytes(found: Placement) -> List<Doubt> {
  // Every conflicting or untouched byte is listed under its own heading, and no other byte is.
  claim every at: Int {
    (any doubt in result { doubt.reason is :conflict(_) and doubt.bytes.covers(at) })
      == Kind.conflicting.applies(found.accesses.value, at)
  }

  claim every at: Int {
    (any doubt in result { doubt.reason is :untouched and doubt.bytes.covers(at) })
      == Kind.untouched.applies(found.accesses.value, at)
  }

  untouched = with_reason(:untouched, stretches.untouched(found.accesses.value))
  conflicting_bytes(found) + strays_and_guesses(found) + untouched
}

spec fn is_listed(doubts: [Doubt], at: Int) -> Bool {
  any doubt in doubts { doubt.bytes.covers(at) }
}

fn with_reason(reason: Reason, folded: [Series]) -> List<Doubt> {
  claim every doubt in result { doubt.reason == reason }
  claim every at: Int { is_listed(result, at) == series.is_in_series(folded, at) }

  folded.map(bytes => Doubt { reason, bytes })
}

// Conflicts are folded together only if the same instructions disagree about them.
fn conflicting_bytes(found: Placement) -> List<Doubt> {
  claim every doubt in result { doubt.reason is :conflict(_) }
  claim every at: Int {
    is_listed(result, at) == Kind.conflicting.applies(found.accesses.value, at)
  }

  ranges = stretches.conflicting(found.accesses.value)
  groups = grouped(ranges, find_witnesses(found, ranges))
  var doubts = List<Doubt>()
  for witnesses, same in groups {
    invariant every at: Int {
      if is_listed(doubts, at) { series.is_in_range(ranges, at) }
    }

    invariant every key, done in groups {
      _rest.has(key) or every at: Int {
        if series.is_in_range(done, at) { is_listed(doubts, at) }
      }
    }

    folded = series.fold(same)
    doubts.append(with_reason(:conflict(witnesses), folded))
  }

  doubts
}

fn grouped(ranges: [Range], witnesses: [List<Witness>]) -> Map<List<Witness>, List<Range>> {
  proved require series.are_apart(ranges)

  claim every _, same in result {
    series.are_apart(same) and every range in same { ranges.has(range) }
  }

  claim every range in ranges {
    any _, same in result { same.has(range) }
  }

  var groups = Map<List<Witness>, List<Range>>()
  for i, range in ranges {
    invariant i <= witnesses.size
    invariant every _, same in groups {
      series.are_apart(same) and every done in same { ranges[..i].has(done) }
    }

    invariant every j in 0..i {
      groups.get(witnesses[j]) is some(same) and same.has(ranges[j])
    }

    groups.get_or_insert(witnesses[i], []).push(range)
  }

  groups
}

fn strays_and_guesses(found: Placement) -> List<Doubt> {
  claim every doubt in result { doubt.reason is :stray | :guessed(..) }

  var doubts = with_reason(:stray, series.fold(found.strays.map(start => Range { start, size: 4 })))
  for (stride, site), ranges in guessed_ranges(found) {
    doubts.append(with_reason(:guessed(stride, site), series.fold(ranges)))
  }

  doubts
}

// Returns the guessed arrays by their stride and instruction, in order of their starts.
fn guessed_ranges(found: Placement) -> Map<(Int, Site), List<Range>> {
  var ranges = Map<(Int, Site), List<Range>>(), guesses = found.guesses()
  guesses.sort_by_int(run => min(run.first, run.offset_of(run.count - 1)))
  for run in guesses {
    start = min(run.first, run.offset_of(run.count - 1))
    range = Range { start, size: min(run.count * run.stride.abs(), found.accesses.size - start) }
    edit same = ranges.get_or_insert((run.stride.abs(), run.site), [])
    if same.last() != range { same.push(range) }
  }

  ranges
}

// For each conflict, finds an instruction for each width and alignment that it's accessed with, and
// every hint that gives one of its fields.
fn find_witnesses(found: Placement, conflicts: [Range]) -> List<List<Witness>> {
  var witnesses = List.filled(conflicts.size, List<Witness>())
  if conflicts.is_empty() { return witnesses }
  for crowd in found.crowds() {
    first = conflicts.partition_point(stretch => stretch.end() <= crowd.from)
    for index in first..conflicts.partition_point(stretch => stretch.start < crowd.to) {
      for width, site in crowd.sites { witnesses[index].push(Witness { width, phase: 0, site }) }
    }
  }

  found.each_access(false, (at, width, site) => {
    (index, phase) = conflict_at(found, conflicts, at, width) else return
    add_witness(edit witnesses[index], Witness { width, phase, site })
  })

  // What's carried is named only if nothing that's alike is made there directly.
  var others = List<(Int, Witness)>()
  found.each_indirect((at, width, site) => {
    (index, phase) = conflict_at(found, conflicts, at, width) else return
    others.push((index, Witness { width, phase, site }))
  })

  others.sort_by_int(((_, witness)) => witness.site)
  for (index, witness) in others {
    if hints.line_at(witness.site) is none {
      add_witness(edit witnesses[index], witness)
    } else {
      witnesses[index].push(Witness { ..witness, phase: 0 })
    }
  }

  for edit known in witnesses {
    known.sort_by(witness => (witness.site, witness.phase))
    known.dedup()
  }

  witnesses
}

inline fn add_witness(edit known: List<Witness>, witness: Witness) {
  if not known.any(other => other.width == witness.width and other.phase == witness.phase) {
    known.push(witness)
  }
}

// Returns the position of the conflict that an access is in, and its alignment there.
inline fn conflict_at(found: Placement, conflicts: [Range], at: Int, width: Width) -> (Int, Int)? {
  if not 0 <= at <= found.accesses.size - width { return none }
  if found.accesses.agreed_width(at) is not none { return none }
  index = conflicts.partition_point(stretch => stretch.end() <= at)
  (index, (at - conflicts[index].start) % width)
}

fn Reason.line(self, each: Series) -> Text {
  place = "{series.address(each.first.start)}, {each.first.size.with_noun("byte", "bytes")}"
  "{padded(@label().name)}{place}{each.repeats()}{@details()}"
}

fn Reason.label(self) -> Label {
  match self {
    :conflict(_) => :conflict
    :guessed(..) => :guessed
    :stray => :stray
    :untouched => :untouched
  }
}

fn Reason.details(self) -> Text {
  match self {
    :conflict(witnesses) => { ": " + witnesses.map(witness => witness.text()).join(", ") }
    :guessed(stride, site) => ": nothing limits the array of stride {stride} at {code(site)}"
    :stray => ": a pointer that leads outside the data"
    :untouched => ""
  }
}
