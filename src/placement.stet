// Finds where each type lies in the data, starting from the addresses that the code names and
// following the pointers that the data holds.
//
// Two 32-bit fields in one place make their types merge, and being ready for that means keeping
// every place and following every number that looks like an address. So the first attempt is
// hopeful: it follows only pointers, and keeps only what the report needs. If fields do overlap, or
// a guess depends on what wasn't kept, it gives up, and a careful attempt starts again.
part bands, carrying, counts, crowds, expected_tables, guesses, sealed

import parallel
import sorted { SortedMap }
import ./accesses { Accesses, Starts, Width }
import ./cells { cell_size, cells_per_share }
import ./coverage { Coverage, Row }
import ./hints { Hints }
import ./inference { Copies, Inference }
import ./machine { Site, data_start }
import ./marks { Grid, Marks }
import ./offsets { Offsets }
import ./ranges { Ranges }
import ./types { Instance, Link, Member, PlaceId, TypeId, Types }

pub data Place {
  offset: u32,
  type_id: TypeId,
  parent: PlaceId?,  // What this is a part or an element of.
  stride: u32 = 0,   // This is 0 unless it's an element.
}

// The first `count` elements of an array.
pub data Run { element: TypeId, parent: PlaceId?, first: Int, stride: Int, count: Int, site: Site }

pub fn Run.offset_of(self, index: Int) -> Int { @first + index * @stride }

// How many offsets have a type, and the lowest of them.
pub data Whereabouts { count: u32 = 0, first: u32 = u32.max_value() }

// Searching every level would be quadratic in a deep nest of parts. A pointer that goes through
// more types than this on each step is followed until it leaves the data, and listed as doing so.
const max_levels_searched = 64

// How many steps may go on types that lie within themselves, before they're placed another way.
pub const usual_patience = 1 << 20

pub type Placement {
  data: [u8],
  patience: Int,
  pub readonly types: Types,
  pub readonly globals: List<(u32, TypeId)>,
  pub readonly untraced: List<Site>,
  pub readonly numbers: List<(Site, TypeId)>,
  pub readonly blurred: List<(Site, TypeId)>,
  pub readonly hints: Hints,
  pub readonly copies: Copies,
  // If there are no conflicts, this may leave out the records of tables.
  pub readonly places: List<Place> = [],
  pub readonly accesses: Frozen<Accesses>,
  noted: Accesses,  // The accesses so far, which move to `accesses` at the end.
  // Where the words are that the code follows as pointers, though they lead outside the data.
  pub readonly strays: List<u32> = [],
  // The instructions that reach outside the data, each with the type that it was looking for.
  pub readonly outside: Set<(Site, TypeId)> = Set(),
  pub readonly whereabouts: List<Whereabouts>,  // By root.
  contents: List<u32>,  // What a 32-bit field at each offset points to, or 0. See content_slot.
  placed: Marks,  // The types at each offset, by their roots.
  outermost: Marks,  // The same, without parts and elements.
  unplaced: List<Run> = [],  // The elements that counted arrays have yet to place.
  counted: Coverage = Coverage.new(),  // The elements that counted arrays have placed, or will.
  starts: Offsets,  // Where the objects begin that the code or a pointer names.
  guessing: Guessing,
  counting: Counting = Counting {},
  carrying: Carrying = Carrying {},
  banding: Banding = Banding {},
  crowding: Crowding = Crowding {},
  has_hinted_fields: Bool = false,
  attempt: Attempt,
  latest_holder: PlaceId? = none,
  sealed: List<Table> = [],  // In order, and apart.
  sealed_by_type: Map<TypeId, Int> = Map(),
}

type Attempt = hopeful | abandoned | careful

pub fn place(take found: Inference, data: [u8], patience: Int = usual_patience) -> Placement {
  require data.size == found.data_size, data.size <= machine.max_data_size

  // Carrying adds members to types, which a hopeful attempt can't do.
  if not found.copies.sources.is_empty() {
    return attempt_placement(found, data, patience, :careful)
  }

  hopeful = attempt_placement(found, data, patience, :hopeful)
  if hopeful.attempt is :hopeful { return hopeful }
  attempt_placement(hopeful.undone(), data, patience, :careful)
}

fn attempt_placement(
  take found: Inference,
  data: [u8],
  patience: Int,
  attempt: Attempt,
) -> Placement {
  var placement = Placement {
    data,
    patience,
    whereabouts: List.filled(found.types.count(), Whereabouts {}),
    types: take found.types,
    globals: found.globals,
    untraced: found.untraced,
    numbers: found.numbers,
    blurred: found.blurred,
    hints: take found.hints,
    copies: take found.copies,
    accesses: Frozen.of(Accesses.new(0)),
    noted: Accesses.new(if attempt is :careful { data.size } else { 0 }),
    contents: List.filled(if attempt is :careful { data.size + 4 } else { 0 }, u32(0)),
    placed: Marks.new(data.size),
    outermost: Marks.new(data.size),
    starts: Offsets.new(data.size),
    guessing: Guessing { covered: Marks.new(data.size) },
    attempt,
  }

  placement.add_copies()
  placement.expect_tables()

  // A global's own type never merges or lies anywhere else, so it needs no mark.
  for (offset, type_id) in found.globals {
    placement.starts.add(offset)
    placement.add_new(Place { offset, type_id, parent: none })
  }

  while placement.attempt is not :abandoned and placement.advance() {}

  placement.finish()
  placement
}

// A hopeful attempt doesn't change the types.
fn Placement.undone(take self) -> Inference {
  @types.drop_tasks()
  Placement { data, types, globals, untraced, numbers, blurred, hints, copies, .. } = take self
  Inference { data_size: data.size, types, globals, untraced, numbers, blurred, hints, copies }
}

// These come last, so that they end no guess. Returns false if they've been added already.
fn Placement.add_hinted_fields(edit self) -> Bool {
  if replace(edit @has_hinted_fields, true) { return false }
  given = copy @hints
  given.each_field(@data.size, (at, width, site) => {
    @noted.note(at, width)
    @carry_back(at, width, site)
  })

  true
}

// A hopeful attempt gives up at a conflict, since it can't name the instructions that disagree.
fn Placement.finish(edit self) {
  match @attempt {
    :hopeful => if not @is_sealing_sound() or @noted.has_conflict() { @attempt = :abandoned }
    :abandoned => {}
    :careful => {
      @add_crowds()
      @strays = @strays.filter(at => {
        @types.is_dereferenced(@content_at(at) else panic("it's a 32-bit field"))
      })
    }
  }

  if not @carrying.sources.is_empty() { @types.drop_copies() }
  @accesses = Frozen.of(replace(edit @noted, Accesses.new(0)))
  @strays.sort_by_int(at => at)
}

// Does one piece of the work, and returns false if there's none left. All that's certain comes
// before any guess, so that a guess has as many neighbors as possible to stop at.
inline fn Placement.advance(edit self) -> Bool {
  if @types.next_merge() is some(merge) {
    for instance in merge.instances { @mark_again(instance) }

    @refile_guesses(merge.former)
  } else if @types.next_task() is some(task) {
    match task.instance {
      :place(id) => @apply(id, task.member, task.link)
      :band(index) => @apply_to_band(@banding.all[index], task.member, task.link)
      :move(index) => @carry_to_source(@carrying.sources[index], task.member, task.link)
    }
  } else if @unplaced.pop() is some(run) {
    @add_element(run, run.count - 1)
    if run.count > 1 { @unplaced.push(Run { ..run, count: run.count - 1 }) }
  } else {
    return @advance_guess() or @add_hinted_fields()
  }

  true
}

fn Placement.add(edit self, place: Place) {
  if @is_worth_placing(place.type_id) and @mark(place) { @add_new(place) }
}

fn Placement.add_new(edit self, place: Place) {
  instance = Instance.place(PlaceId(@places.size))
  if @attempt is :careful {
    @types.add_instance(place.type_id, instance)

    // A crowded type has no task to do this.
    if place.parent is none and @types.is_crowded(place.type_id) { @starts.add(place.offset) }
  } else if @types.is_dereferenced(place.type_id) {
    @types.add_tasks(@types.root(place.type_id), instance)
  }

  @places.push(place)
}

// A type that isn't dereferenced matters only if it merges with one that is.
fn Placement.is_worth_placing(self, id: TypeId) -> Bool {
  @attempt is :careful or @types.is_dereferenced(id)
}

// Notes a place under its type's present root. Returns false if that was already known.
inline fn Placement.mark(edit self, place: Place) -> Bool {
  root = @types.root(place.type_id)
  is_new = @placed.add(place.offset, u32(root))
  is_new_outermost =
    @attempt is :careful and place.parent is none and @outermost.add(place.offset, u32(root))
  if is_new {
    edit known = @whereabouts[Int(root)]
    known = Whereabouts { count: known.count + 1, first: min(known.first, place.offset) }
  }

  if is_new or is_new_outermost { @guessing.resume_at(place.offset, root) }
  is_new
}

// Notes where an instance lies, once its type has merged into another.
fn Placement.mark_again(edit self, instance: Instance) {
  match instance {
    :place(id) => _ = @mark(@places[id])
    :band(index) => @mark_band(@banding.all[index])
    :move(_) => {}
  }
}

fn Placement.add_element(edit self, run: Run, index: Int) {
  offset = u32(run.offset_of(index))
  @add(Place { offset, type_id: run.element, parent: run.parent, stride: u32(run.stride.abs()) })
}

// Finds one of a type's members in one of its places.
fn Placement.apply(edit self, id: PlaceId, member: Member, link: Link) {
  holder = @places[id]
  if replace(edit @latest_holder, id) != id and holder.parent is none { @starts.add(holder.offset) }

  at = holder.offset + member.offset()
  match member {
    :field(_, width) | :carried(_, width) => if 0 <= at <= @data.size - width {
      @add_access(at, width, link)
    } else if member is :field(..) {  // For a carried one, it's the call that's listed.
      @outside.add((link.site, holder.type_id))
    }
    :part(_) => @embed(id, link, at, 0, 1)
    :array(_, stride, count) => @embed(id, link, at, stride, count)
    :destination(_, size) =>
      @add_destination(Row { first: at, last: at, stride: 1 }, size, link.child)
    :source(..) => if 0 <= at <= @data.size {
      @add(Place { offset: u32(at), type_id: link.child, parent: id })
    }
  }
}

inline fn Placement.add_access(edit self, at: Size, width: Width, link: Link) {
  @add_field(at, width, link.child)
  @carry_back(at, width, link.site)
}

fn Placement.add_field(edit self, at: Size, width: Width, content: TypeId) {
  is_shared = @noted.is_known(at, 4)
  @noted.note(at, width)
  if width != 4 or @has_hinted_fields { return }  // What's carried from a hint isn't a pointer.
  if @attempt is :careful {
    // Two fields in the same place hold the same pointers, whichever of them stored one.
    if @content_at(at) is some(known) { return @types.merge(known, content) }
    @contents[@content_slot(at)] = u32(content)
  } else if is_shared {
    @attempt = :abandoned
  }

  if @target_of(at) is some(offset) {
    @add(Place { offset, type_id: content, parent: none })
  } else if @data.load_be32(at) != 0 and @is_worth_placing(content) {
    @strays.push(u32(at))
  }
}

// Offsets are sorted by their alignment, so that aligned fields use only a quarter of the table.
fn Placement.content_slot(self, at: Size) -> Int { at % 4 * (@data.size / 4 + 1) + at / 4 }

inline fn Placement.content_at(self, at: Size) -> TypeId? {
  content = @contents[@content_slot(at)]
  if content == 0 { none } else { TypeId(content) }
}

// Whether a word that's followed starts in from..to. Only a careful attempt knows.
fn Placement.has_pointer_in(self, from: Int, to: Int) -> Bool {
  for at in max(from, 0)..min(to, @data.size) {
    if @content_at(at) is some(content) and @types.is_dereferenced(content) { return true }
  }

  false
}

// Returns the offset that the word at `at` points to, if that's within the data or just past it.
fn Placement.target_of(self, at: Int) -> u32? {
  offset = Int(@data.load_be32(at)) - data_start
  if 0 <= offset <= @data.size { u32(offset) } else { none }
}

fn Placement.is_null_or_address(self, at: Int) -> Bool {
  @data.load_be32(at) == 0 or @target_of(at) is not none
}

// A limit that's beyond the data can't be the array's length. It may lead just past the end, as a
// pointer does after a loop.
pub fn Placement.has_room_for(self, first: Int, stride: Int, count: Int) -> Bool {
  first + (count - 1) * stride <= @data.size
}

// Places a part or an array.
fn Placement.embed(edit self, parent: PlaceId, link: Link, at: Int, stride: Int, count: Int?) {
  if not @is_worth_placing(link.child) { return }
  run = Run { element: link.child, parent, first: at, stride, count: 1, site: link.site }

  // A type that holds itself comes from a pointer that steps by way of memory or a call. That's an
  // array too, which starts where the stepping did.
  element = @types.root(link.child)
  if @enclosing(parent, place => @types.root(place.type_id) == element) is some(origin) {
    distance = at - origin.offset
    step = if count == 1 { distance.abs() } else { distance.gcd(stride) }
    direction = (if distance != 0 { distance } else { stride }).sign()
    if step > @data.size {
      @outside.add((link.site, link.child))
    } else if step != 0 {
      @add_stepped(Run {
        ..run,
        parent: origin.parent,
        first: origin.offset,
        stride: step * direction,
      })
    }
  } else if not 0 <= at <= @data.size {
    @outside.add((link.site, link.child))
  } else if count == 1 {
    @add_element(run, 0)
  } else if count is some(known) and @has_room_for(at, stride, known) {
    @add_counted(Run { ..run, count: known })
  } else {
    @add_unlimited(run)
  }
}

// Many arrays may overlap, as when pointers lead into one pool, or in `table[i * 3 + j * 2]`.
// Leaving out the elements that are already covered keeps that from taking a step for each array's
// every element.
fn Placement.add_counted(edit self, run: Run) {
  (stride, first) = (u32(run.stride), u32(run.first))
  kind = coverage.Kind { id: u32(@types.root(run.element)), stride, alignment: first % stride }
  gaps = @counted.add(kind, first, u32(run.offset_of(run.count)))
  if @count_sealed(run) { return }
  for (from, to) in gaps {
    gap = Run { ..run, first: from, count: (to - from) / stride }
    if @needs_band(gap, gap.count) { @add_band(gap) } else { @unplaced.push(gap) }
  }
}

// Returns the nearest place that passes the test, among `innermost` and what it lies within.
fn Placement.enclosing(self, innermost: PlaceId?, is_wanted: fn(Place) -> Bool) -> Place? {
  var next = innermost
  for _ in 0..max_levels_searched {
    place = @places[try next]
    if is_wanted(place) { return place }
    next = place.parent
  }

  none
}

// Visits the fields of every place and band, or else their carried accesses, in the order in which
// they were placed. It leaves out crowds, and may leave out repeats.
pub inline fn Placement.each_access(self, is_carried: Bool, visit: fn(Int, Width, Site)) {
  var covered = Coverage.new(), next = 0
  for band in @banding.all {
    @each_access_in(@places[next..band.elements.from], is_carried, visit)
    @each_field_of(band.lowest.type_id, is_carried, (offset, width, site) => {
      inside = band.row(offset).within(0, @data.size) else return
      for row in covered.add_row(u32(width), inside) {
        for at in row.first..=row.last by row.stride { visit(at, width, site) }
      }
    })

    next = band.elements.to
  }

  @each_access_in(@places[next..], is_carried, visit)
}

inline fn Placement.each_access_in(
  self,
  places: [Place],
  is_carried: Bool,
  visit: fn(Int, Width, Site),
) {
  for place in places {
    @each_field_of(place.type_id, is_carried, (offset, width, site) => {
      visit(place.offset + offset, width, site)
    })
  }
}

inline fn Placement.each_field_of(self, id: TypeId, is_carried: Bool, visit: fn(Int, Width, Site)) {
  if @types.is_crowded(id) { return }
  for (member, link) in @types.members(id) {
    (:field(offset, width) | :carried(offset, width)) = member else continue
    if (member is :carried(..)) == is_carried { visit(offset, width, link.site) }
  }
}
