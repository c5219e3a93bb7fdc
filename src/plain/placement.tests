// Finds where each type lies in the data, starting from the addresses that the code names and
// following the pointers that the data holds.

import bitset { BitSet }
import ./accesses { Accesses, Width }
import ./hints { Hints }
import ./inference { Call, Inference }
import ./machine { Site, data_start }
import ./marks { Marks }
import ./types { Link, PlaceId, Task, TypeId, Types }

pub data Place {
  offset: u32,
  type_id: TypeId,
  parent: PlaceId?,  // What this is a part or an element of.
  stride: u32 = 0,   // This is 0 unless it's an element.
}

// The first `count` elements of an array.
pub data Run { element: TypeId, parent: PlaceId?, first: Int, stride: Int, count: Int, site: Site }

pub fn Run.offset_of(self, index: Int) -> Int { @first + index * @stride }

const no_type = u32.max_value()

// Searching every level would be quadratic in a deep nest of parts. A pointer that goes through
// more types than this on each step is followed until it leaves the data, and listed as doing so.
const max_levels_searched = 64

pub type Placement {
  data: [u8],
  pub readonly types: Types,
  pub readonly globals: List<(u32, TypeId)>,
  pub readonly untraced: List<Site>,
  pub readonly numbers: List<(Site, TypeId)>,
  pub readonly blurred: List<(Site, TypeId)>,
  pub readonly hints: Hints,
  pub readonly calls: List<Call>,
  pub readonly uncarried: List<Site>,
  words: Map<(Site, Int), TypeId> = Map(),      // What each word that a call copies points to.
  carried: Set<(Site, Int, Int, Int)> = Set(),  // Each call, source, offset and width that's done.
  pub readonly places: List<Place> = [],
  pub readonly accesses: Accesses,
  // The instructions that reach outside the data, each with the type that it was looking for.
  pub readonly outside: Set<(Site, TypeId)> = Set(),
  contents: List<u32>,       // For each offset, what a 32-bit field there points to, or `no_type`.
  placed: Marks,             // The types at each offset, by their roots.
  outermost: Marks,          // The same, without parts and elements.
  unplaced: List<Run> = [],  // The elements that counted arrays have yet to place.
  // The type, stride and offset of each element that counted arrays have placed, or will.
  counted: Set<(TypeId, Int, Int)> = Set(),
  starts: BitSet = BitSet.new(),  // Where the objects begin that the code or a pointer names.
  guessing: Guessing,
  hinted: List<Run> = [],   // The arrays whose counts came from hints.
  stepped: List<Run> = [],  // Those of them whose elements hold themselves.
}

pub fn place(take found: Inference, data: [u8], hints: Hints) -> Placement {
  require data.size == found.data_size, data.size <= machine.max_data_size

  var placement = Placement {
    data,
    types: take found.types,
    globals: found.globals,
    untraced: found.untraced,
    numbers: found.numbers,
    blurred: found.blurred,
    hints,
    calls: found.calls,
    uncarried: found.uncarried,
    accesses: Accesses.new(data.size),
    contents: List.filled(data.size, no_type),
    placed: Marks.new(data.size + 1),
    outermost: Marks.new(data.size + 1),
    guessing: Guessing { covered: Marks.new(data.size + 1) },
  }

  for call in found.calls {
    for (holder, offset) in [call.to, call.from] {
      _ = placement.types.child(holder, :copied(offset, call.size), call.site)
    }
  }

  for (offset, type_id) in found.globals {
    placement.starts.add(offset)
    placement.add(Place { offset, type_id, parent: none })
  }

  while placement.advance() {}

  for field in hints.fields { placement.accesses.note(field.at, field.width) }

  while placement.carry() {}

  placement
}

// Does one piece of the work, and returns false if there's none left. All that's certain comes
// before any guess, so that a guess has as many neighbors as possible to stop at.
fn Placement.advance(edit self) -> Bool {
  if @types.next_merge() is some(merge) {
    for id in merge.places { _ = @mark(@places[id]) }

    @refile_guesses(merge.former)
  } else if @types.next_task() is some(task) {
    @apply(task)
  } else if @unplaced.pop() is some(run) {
    @add_element(run, run.count - 1)
    if run.count > 1 { @unplaced.push(Run { ..run, count: run.count - 1 }) }
  } else if not @carry() {
    return @advance_guess()
  }

  true
}

fn Placement.add(edit self, place: Place) {
  if not @mark(place) { return }
  @types.add_place(place.type_id, PlaceId(@places.size))
  @places.push(place)
}

// Notes a place under its type's present root. Returns false if that was already known.
fn Placement.mark(edit self, place: Place) -> Bool {
  root = @types.root(place.type_id)
  is_new = @placed.add(place.offset, u32(root))
  is_new_outermost = place.parent is none and @outermost.add(place.offset, u32(root))
  if is_new or is_new_outermost { @guessing.resume_at(place.offset, root) }
  is_new
}

fn Placement.add_element(edit self, run: Run, index: Int) {
  offset = u32(run.offset_of(index))
  @add(Place { offset, type_id: run.element, parent: run.parent, stride: u32(run.stride.abs()) })
}

fn Placement.apply(edit self, task: Task) {
  holder = @places[task.place]
  if holder.parent is none { @starts.add(holder.offset) }
  at = holder.offset + task.member.offset()
  match task.member {
    :field(_, width) => if 0 <= at <= @data.size - width {
      @add_field(at, width, task.link.child)
    } else {
      @outside.add((task.link.site, holder.type_id))
    }
    :part(_) => @embed(task.place, task.link, at, 0, 1)
    :array(_, stride, count) => @embed(task.place, task.link, at, stride, count)
    :copied(..) => {}
  }
}

// Returns all the offsets that a copy's pointer may lead to.
pub fn Placement.targets(self, pointer: (TypeId, Int)) -> List<Int> {
  @places
    .filter(place => @types.root(place.type_id) == @types.root(pointer.0))
    .map(place => place.offset + pointer.1)
}

// Tries every access in every destination of every copy. Returns true if anything was new.
fn Placement.carry(edit self) -> Bool {
  var is_new = false
  for call in copy @calls {
    for to in @targets(call.to) {
      for at in max(to, 0)..min(to + call.size, @data.size) {
        for width in [1, 2, 4] {
          if not @accesses.is_known(at, width) or at + width > to + call.size { continue }
          if @carry_access(call, at, at - to, width) { is_new = true }
        }
      }
    }
  }

  is_new
}

fn Placement.carry_access(edit self, call: Call, at: Int, offset: Int, width: Width) -> Bool {
  var is_new = false, word: TypeId? = none
  if width == 4 and @content_at(at) is some(content) {
    moved = @words.get_or_insert_by((call.site, offset), () => @types.fresh())
    is_new = @types.is_dereferenced(content) and @types.root(content) != @types.root(moved)
    if is_new { @types.merge(content, moved) }
    word = moved
  }

  for from in @targets(call.from) {
    if not 0 <= from <= @data.size - offset - width { continue }
    if not @carried.add((call.site, from, offset, width + Int(word is not none))) { continue }
    is_new = true
    if word is some(moved) {
      @add_field(from + offset, 4, moved)
    } else {
      @accesses.note(from + offset, width)
    }
  }

  is_new
}

fn Placement.add_field(edit self, at: Size, width: Width, content: TypeId) {
  @accesses.note(at, width)
  if width != 4 { return }

  // Two fields in the same place hold the same pointers, whichever of them stored one.
  if @content_at(at) is some(known) { return @types.merge(known, content) }
  @contents[at] = u32(content)
  if @target_of(at) is some(offset) { @add(Place { offset, type_id: content, parent: none }) }
}

fn Placement.content_at(self, at: Int) -> TypeId? {
  if @contents[at] == no_type { none } else { TypeId(@contents[at]) }
}

// Returns the offset that the word at `at` points to, if that's within the data or just past it.
fn Placement.target_of(self, at: Int) -> u32? {
  offset = Int(@data.load_be32(at)) - data_start
  if 0 <= offset <= @data.size { u32(offset) } else { none }
}

fn Placement.is_null_or_address(self, at: Int) -> Bool {
  @data.load_be32(at) == 0 or @target_of(at) is not none
}

// Whether the code follows the word at `at` as a pointer, though it leads outside the data.
pub fn Placement.is_stray_pointer(self, at: Int) -> Bool {
  @content_at(at) is some(content)
    and not @is_null_or_address(at)
    and @types.is_dereferenced(content)
}

// A limit that's beyond the data can't be the array's length. It may lead just past the end, as a
// pointer does after a loop.
pub fn Placement.has_room_for(self, first: Int, stride: Int, count: Int) -> Bool {
  first + (count - 1) * stride <= @data.size
}

// Places a part or an array.
fn Placement.embed(edit self, parent: PlaceId, link: Link, at: Int, stride: Int, count: Int?) {
  run = Run { element: link.child, parent, first: at, stride, count: 1, site: link.site }

  // A type that holds itself comes from a pointer that steps by way of memory or a call. That's an
  // array too, which starts where the stepping did.
  element = @types.root(link.child)
  if @enclosing(parent, place => @types.root(place.type_id) == element) is some(origin) {
    distance = at - origin.offset
    step = if count == 1 { distance.abs() } else { distance.gcd(stride) }
    direction = (if distance != 0 { distance } else { stride }).sign()
    if step > @data.size {
      @outside.add((link.site, link.child))
    } else if step != 0 {
      @add_stepped(Run {
        ..run,
        parent: origin.parent,
        first: origin.offset,
        stride: step * direction,
      })
    }
  } else if not 0 <= at <= @data.size {
    @outside.add((link.site, link.child))
  } else if count == 1 {
    @add_element(run, 0)
  } else if count is some(known) and @has_room_for(at, stride, known) {
    @add_counted(Run { ..run, count: known })
  } else {
    @add_unlimited(run)
  }
}

pub fn Placement.hinted_count(self, first: Int, stride: Int) -> Int? {
  hint = try @hints.counts.first_where(each => each.at == first)
  if stride > 0 and first + (hint.count - 1) * i128(stride) <= @data.size {
    hint.count
  } else {
    none
  }
}

pub fn Placement.has_hinted_array(self, at: Int) -> Bool {
  @hinted.any(run => run.first == at and @types.is_dereferenced(run.element))
}

fn Placement.add_unlimited(edit self, run: Run) {
  count = @hinted_count(run.first, run.stride) else return @start_guess(run)
  @hinted.push(Run { ..run, count })
  @add_counted(Run { ..run, count })
}

// A pointer that steps on from an element of a hinted array stays in that array.
fn Placement.add_stepped(edit self, run: Run) {
  nearest = @stepped
    .filter(
      other => other.stride == run.stride
        and other.first <= run.first
        and (run.first - other.first) % run.stride == 0
    )
    .max_by(other => other.first)
    .map(other => other.count - (run.first - other.first) / run.stride)
  if @hinted_count(run.first, run.stride) is some(count) {
    @stepped.push(Run { ..run, count })
  } else if nearest is some(count) and count > 0 {
    return @add_counted(Run { ..run, count })
  }

  @add_unlimited(run)
}

// Leaves out the elements that an earlier array has covered.
fn Placement.add_counted(edit self, run: Run) {
  for index in 0..run.count {
    if @counted.add((@types.root(run.element), run.stride, run.offset_of(index))) {
      @unplaced.push(Run { ..run, first: run.offset_of(index), count: 1 })
    }
  }
}

// Returns the nearest place that passes the test, among `innermost` and what it lies within.
fn Placement.enclosing(self, innermost: PlaceId?, is_wanted: fn(Place) -> Bool) -> Place? {
  var next = innermost
  for _ in 0..max_levels_searched {
    place = @places[try next]
    if is_wanted(place) { return place }
    next = place.parent
  }

  none
}

// Guesses the length of each array whose index the code doesn't limit.
//
// An array grows by one element at a time, and that element's pointers are followed before the next
// is tried. So a table of pointers ends where the first thing that it points to begins.
//
// An object in its way may later turn out to be one of its own elements, and then it goes on.

type Guess {
  run: Run,
  kind: u32,   // The same for all runs with this type of element and this stride.
  reach: Int,  // How many of an element's bytes there are up to the last one that's used.
  low: Int,    // Every element starts in low..high.
  high: Int,
  is_leading: Bool,          // Whether its elements may lead to more objects.
  is_stopped: Bool = false,  // Whether it's waiting at the start of another object.
}

type Guessing {
  all: List<Guess> = [],
  // Leading arrays grow first, so that the plain ones can stop at the objects that those lead to.
  leading: Deque<Int> = Deque(),
  plain: Deque<Int> = Deque(),
  kinds: Map<(TypeId, Int), u32> = Map(),
  covered: Marks,  // The kinds of run that have an element at each offset.
  // The guesses by the root of their elements' type. Each is moved at most logarithmically often.
  by_type: Map<TypeId, List<Int>> = Map(),
  // The stopped guesses, by the offset and the type that would let them go on.
  stopped: Map<(Int, TypeId), List<Int>> = Map(),
}

// Returns the arrays whose lengths were guessed.
pub fn Placement.guesses(self) -> List<Run> {
  @guessing.all
    .map(guess => guess.run)
    .filter(run => run.count > 0 and @types.is_dereferenced(run.element))
}

fn Guessing.kind_of(edit self, element: TypeId, stride: Int) -> u32 {
  next_kind = u32(@kinds.size)
  @kinds.get_or_insert((element, stride), next_kind)
}

fn Guessing.grow_next(edit self, index: Int) {
  edit queue = if @all[index].is_leading { @leading } else { @plain }
  queue.push_front(index)
}

fn Guessing.resume(edit self, index: Int) {
  if replace(edit @all[index].is_stopped, false) { @grow_next(index) }
}

fn Guessing.resume_at(edit self, offset: Int, element: TypeId) {
  if @stopped.is_empty() { return }
  for index in @stopped.swap_remove((offset, element)) else return { @resume(index) }
}

// Treats the guesses of a type that has merged as if they'd always had the type that it joined.
fn Placement.refile_guesses(edit self, former: TypeId) {
  element = @types.root(former)
  indexes = @guessing.by_type.swap_remove(former) else return
  for index in indexes {
    edit guessing = @guessing
    run = guessing.all[index].run
    kind = guessing.kind_of(element, run.stride)
    guessing.all[index].kind = kind
    if run.count == 1 and guessing.covered.has(run.first, kind) {
      guessing.all[index].run.count = 0  // It only repeats another guess.
      continue
    }

    for i in 0..run.count { _ = guessing.covered.add(run.offset_of(i), kind) }

    guessing.by_type.get_or_insert(element, []).push(index)
    guessing.resume(index)
  }
}

fn Placement.start_guess(edit self, run: Run) {
  element = @types.root(run.element)
  kind = @guessing.kind_of(element, run.stride)
  if not @guessing.covered.add(run.first, kind) { return }
  @add_element(run, 0)

  var reach = 1, is_leading = false
  for member, link in @types.members(run.element) {
    reach = max(
      reach,
      member.offset() + match member {
        :field(_, width) => width
        :copied(_, size) => size
        else => 1
      },
    )
    if member is not :field(..) or @types.is_dereferenced(link.child) { is_leading = true }
  }

  copied = @copied_reach(run)
  (low, end) = @room_for(run)
  high = if copied > run.stride.abs() and run.first + copied <= end {
    end - copied + 1
  } else {
    end
  }

  edit queue = if is_leading { @guessing.leading } else { @guessing.plain }
  queue.push_back(@guessing.all.size)
  @guessing.by_type.get_or_insert(element, []).push(@guessing.all.size)
  @guessing.all.push(Guess {
    run,
    kind,
    reach: max(min(reach, run.stride.abs()), copied),
    low,
    high,
    is_leading,
  })
}

// The bytes that are copied from an element, or from what lies directly within it, all have to fit.
fn Placement.copied_reach(self, run: Run) -> Int {
  if run.stride < 0 { return 0 }
  var holders: List<(TypeId, Int)> = [(run.element, 0)], reach = 0
  for member, link in @types.members(run.element) {
    if @types.root(link.child) == @types.root(run.element) { continue }
    if member is :part(offset) { holders.push((link.child, offset)) }
    if member is :array(offset, stride, some(count))
        and @has_room_for(run.first + offset, stride, count) {
      holders.push((link.child, offset + (count - 1) * stride))
    }
  }

  for (holder, start) in holders {
    for member, _ in @types.members(holder) {
      if member is :copied(offset, size) and offset + size > 0 {
        reach = max(reach, start + offset + size)
      }
    }
  }

  reach
}

// An array inside another's element ends with that element.
fn Placement.room_for(self, run: Run) -> (Int, Int) {
  outer =
    @enclosing(run.parent, place => place.stride > run.stride.abs()) else return (0, @data.size)
  low = run.first - (run.first - outer.offset).floor_mod(outer.stride)
  (max(low, 0), low + outer.stride)
}

// Adds an element to one array, or ends it. Returns false if they have all ended.
fn Placement.advance_guess(edit self) -> Bool {
  index = (@guessing.leading.pop_front() else @guessing.plain.pop_front()) else return false
  guess = @guessing.all[index]
  next = guess.run.offset_of(guess.run.count)
  if guess.run.count == 0 or not @has_room(guess, next) { return true }
  if @obstacle(guess, next) is some(offset) {
    @guessing.all[index].is_stopped = true
    @guessing.stopped.get_or_insert((offset, @types.root(guess.run.element)), []).push(index)
  } else if @has_sound_pointers(guess.run.element, next)
      and @guessing.covered.add(next, guess.kind) {
    @add_element(guess.run, guess.run.count)
    @guessing.all[index].run.count += 1
    @guessing.grow_next(index)
  }

  true
}

fn Placement.has_room(self, guess: Guess, next: Int) -> Bool {
  guess.low <= next < guess.high and next + guess.reach <= @data.size
}

// If an element at `next` would take the array into another object, returns the offset at which
// finding the array's own type could change that.
fn Placement.obstacle(self, guess: Guess, next: Int) -> Int? {
  run = guess.run
  last = next - run.stride
  if run.stride < 0 and @starts.has(last) and not @can_pass_backward(run, last) { return last }

  // The code may name a field of the first element, and a pointer may lead to any element.
  (from, to) = if run.stride < 0 {
    (next + 1, last)
  } else {
    (if run.count == 1 { next } else { last + guess.reach }, next + guess.reach)
  }

  if @starts.count_in(from, to) == 0 { return none }
  stride = run.stride.abs()
  for at in next + max(from - next, 0) / stride * stride..to by stride {
    (low, high) = (if at == next { from } else { max(from, at) }, min(to, at + stride))
    if @starts.count_in(low, high) > @count_own_starts(run.element, at, low, high) { return at }
  }

  none
}

// An array that's walked backward starts at an address that the code names, unless the walk began
// there. It doesn't start at a pointer to one of its elements.
fn Placement.can_pass_backward(self, run: Run, last: Int) -> Bool {
  is_origin =
    run.count == 1 and (if run.parent is some(id) { @places[id].offset == last } else { true })
  is_origin or (@outermost.has(last, u32(@types.root(run.element))) and not @is_global(last))
}

fn Placement.is_global(self, at: Int) -> Bool {
  @globals.get(@globals.partition_point(((offset, _)) => offset < at)) is some((offset, _))
    and offset == at
}

// If an element is already known to be at `at`, counts the starts in from..to that are just that
// element, or one of its pointers to the same type.
fn Placement.count_own_starts(self, element: TypeId, at: Int, from: Int, to: Int) -> Int {
  root = @types.root(element)
  if not @placed.has(at, u32(root)) { return 0 }
  links = @types.members(root).count((member, link) => {
    :field(offset, 4) = member else return false
    is_among = offset > 0 and from <= at + offset < to
    is_among and @starts.has(at + offset) and @types.root(link.child) == root
  })

  links + Int(from <= at and @starts.has(at))
}

// Whether each pointer field of an element at `at` would be null or lead into the data.
fn Placement.has_sound_pointers(self, element: TypeId, at: Int) -> Bool {
  for (site, offset), word in @words {
    call = @calls.first_where(each => each.site == site) else panic("each word has its call")
    if @types.root(call.from.0) != @types.root(element) or not @types.is_dereferenced(word) {
      continue
    }

    start = at + call.from.1 + offset
    if 0 <= start <= @data.size - 4 and not @is_null_or_address(start) { return false }
  }

  @types.members(element).all((member, link) => {
    :field(offset, 4) = member else return true
    not (@types.is_dereferenced(link.child) and 0 <= at + offset <= @data.size - 4)
      or @is_null_or_address(at + offset)
  })
}
