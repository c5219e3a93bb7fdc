// A type that holds itself at many strides would start a guess for each stride in each place. Once
// that's too many, the type is crowded, and gets no more tasks. At the end its accesses are noted
// at every byte that it might have reached, where they conflict, so nothing more is swapped.
part of placement

// With fewer strides than this, there's at most one more guess for each place.
const fewest_strides = 3

// How a type has been found to hold itself. It keeps up to `fewest_strides` of its strides.
type Steps { strides: List<Int> = [], count: Int = 0 }

// The bytes that a crowded type might reach, with an instruction for each width that it has.
pub data Crowd { element: TypeId, from: Int, to: Int, sites: Map<Int, Site> }

type Crowding {
  steps: Map<TypeId, Steps> = Map(),  // By what was the type's root at the time.
  all: List<Crowd> = [],              // These are found at the end.
}

pub fn Placement.crowds(self) -> [Crowd] { @crowding.all }

// Counts one more step of a type within itself. Returns false if the type is crowded.
fn Placement.may_step(edit self, run: Run) -> Bool {
  if @types.is_crowded(run.element) { return false }
  edit steps = @crowding.steps.get_or_insert(@types.root(run.element), Steps {})
  steps.count += 1
  if steps.strides.size < fewest_strides { steps.strides.push_unique(run.stride.abs()) }
  if steps.strides.size < fewest_strides or steps.count <= @patience { return true }
  if @attempt is :careful { @types.crowd(run.element) } else { @attempt = :abandoned }
  false
}

// This comes after all the other accesses.
fn Placement.add_crowds(edit self) {
  if not @crowding.steps.any((id, _) => @types.is_crowded(id)) { return }
  var extents = Map<TypeId, (Int, Int)>()
  for place in @places {
    if not @types.is_crowded(place.type_id) { continue }
    edit extent = extents.get_or_insert(@types.root(place.type_id), (@data.size, 0))
    extent = (min(extent.0, place.offset), max(extent.1, place.offset))
  }

  for element, (first, last) in extents {
    crowd = @crowd_of(element, first, last)
    for width, _ in crowd.sites {
      for at in crowd.from..=crowd.to - width { @noted.note(at, width) }
    }

    @crowding.all.push(crowd)
  }
}

// `first` and `last` are the outermost of the places that the type is known to have.
fn Placement.crowd_of(self, element: TypeId, first: Int, last: Int) -> Crowd {
  var sites = Map<Int, Site>(), is_contained = true

  // The innermost come first, since a routine such as memset indexes what it's given.
  within = @types.within(element)
  for id in within[1..].list() + [element] {
    for (member, link) in @types.members(id) {
      match member {
        :field(_, width) => _ = sites.get_or_insert(width, link.site)
        :destination(..) | :source(..) => _ = sites.get_or_insert(1, link.site)
        :part(_) | :array(..) | :carried(..) => {}
      }

      if member.offset() < 0 or member is :array(_, ..0, _) | :destination(..) | :source(..) {
        is_contained = false
      }
    }
  }

  end = @end_of_steps(element, last)
  if is_contained and not @types.has_pointers(element) and not @leads_on(first, end, sites.has(4)) {
    Crowd { element, from: first, to: end, sites }
  } else {
    Crowd { element, from: 0, to: @data.size, sites }
  }
}

// Whether more accesses in from..to could make others elsewhere, by way of a copy or a pointer.
fn Placement.leads_on(self, from: Int, to: Int, has_words: Bool) -> Bool {
  @carrying.destinations.any(each => each.starts.first < to and from < each.end())
    or (has_words and @has_pointer_in(from, to))
}

// A step may jump over objects, but needs a whole stride of room where it lands. So a type whose
// members fit in its shortest stride stops at objects that lie closer together than that.
fn Placement.end_of_steps(self, element: TypeId, last: Int) -> Int {
  members = @types.members(element)
  strides = members.filter_map(((member, link)) => {
    if member is :part(offset) and @types.root(link.child) == element { offset } else { none }
  })

  (shortest, longest) = (strides.min() else return @data.size, strides.max() else return @data.size)
  ends = @globals.map(((offset, _)) => Int(offset)).filter(offset => offset > last) + [@data.size]
  var place = last, previous = last
  for end in ends {
    if previous > place + longest { break }
    if end - previous > shortest { place = end - shortest }
    previous = end
  }

  end = ends.first_where(offset => offset >= place + shortest) else return @data.size
  does_fit = members.all(((member, link)) => match member {
    :part(_) => @types.root(link.child) == element
    :array(offset, stride, count) => offset + stride * (count else 1) <= shortest
      and @has_only_fields(link.child, stride)
      and not @placed.has(end, u32(@types.root(link.child)))
    else => member.offset() + member.size() <= shortest
  })

  // An array with a hinted count doesn't stop at objects.
  if does_fit and not @hints.counts.any((at, _) => at < end) { end } else { @data.size }
}

fn Placement.has_only_fields(self, id: TypeId, size: Int) -> Bool {
  @types.members(id)
    .all(((member, _)) => member is :field(offset, width) and offset + width <= size)
}

// Returns one guess for each crowd, in place of any that lie within it.
fn Placement.with_crowds(self, take runs: List<Run>) -> List<Run> {
  for Crowd { element, from, to, sites } in @crowding.all {
    runs.retain(run => not [run.first, run.offset_of(run.count - 1)].all(at => from <= at <= to))
    site = sites.values().first() else panic("a type that steps has an access")
    runs.push(Run { element, parent: none, first: from, stride: 1, count: to - from, site })
  }

  runs
}
