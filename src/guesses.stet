// Guesses the length of each array whose index the code doesn't limit.
//
// An array grows by one element at a time, and that element's pointers are followed before the next
// is tried. So a table of pointers ends where the first thing that it points to begins.
//
// An object in its way may later turn out to be one of its own elements, and then it goes on.
part of placement

type Guess {
  run: Run,
  kind: u32,  // The same for all runs with this type of element and this stride.
  // How many of an element's bytes there are up to the last one that's used. That's more than the
  // stride only if a copy takes in the elements after it.
  reach: Int,
  low: Int,  // Every element starts in low..high.
  high: Int,
  is_leading: Bool,            // Whether its elements may lead to more objects.
  is_stepped: Bool,            // Whether it comes from a type that holds itself.
  has_pointers: Bool = false,  // This is only looked into if the elements overlap.
  is_stopped: Bool = false,    // Whether it's waiting at the start of another object.
}

type Guessing {
  all: List<Guess> = [],
  // Leading arrays grow first, so that the plain ones can stop at the objects that those lead to.
  leading: Deque<Int> = Deque(),
  plain: Deque<Int> = Deque(),
  kinds: Map<(TypeId, Int), u32> = Map(),
  covered: Marks,  // The kinds of run that have an element at each offset.
  // The guesses by the root of their elements' type. Each is moved at most logarithmically often.
  by_type: Map<TypeId, List<Int>> = Map(),
  // The stopped guesses, by the offset and the type that would let them go on.
  stopped: Map<(Int, TypeId), List<Int>> = Map(),
}

// Returns the arrays whose lengths were guessed.
pub fn Placement.guesses(self) -> List<Run> {
  runs = @guessing.all.map(guess => guess.run)
  @with_crowds(runs.filter(run => run.count > 0 and @types.is_dereferenced(run.element)))
}

fn Guessing.kind_of(edit self, element: TypeId, stride: Int) -> u32 {
  next_kind = u32(@kinds.size)
  @kinds.get_or_insert((element, stride), next_kind)
}

fn Guessing.grow_next(edit self, index: Int) {
  edit queue = if @all[index].is_leading { @leading } else { @plain }
  queue.push_front(index)
}

fn Guessing.resume(edit self, index: Int) {
  if replace(edit @all[index].is_stopped, false) { @grow_next(index) }
}

fn Guessing.resume_at(edit self, offset: Int, element: TypeId) {
  if @stopped.is_empty() { return }
  for index in @stopped.swap_remove((offset, element)) else return { @resume(index) }
}

// Treats the guesses of a type that has merged as if they'd always had the type that it joined.
fn Placement.refile_guesses(edit self, former: TypeId) {
  element = @types.root(former)
  indexes = @guessing.by_type.swap_remove(former) else return
  for index in indexes {
    edit guessing = @guessing
    run = guessing.all[index].run
    kind = guessing.kind_of(element, run.stride)
    guessing.all[index].kind = kind
    if run.count == 1 and guessing.covered.has(run.first, kind) {
      guessing.all[index].run.count = 0  // It only repeats another guess.
      continue
    }

    for i in 0..run.count { _ = guessing.covered.add(run.offset_of(i), kind) }

    guessing.by_type.get_or_insert(element, []).push(index)
    guessing.resume(index)
  }
}

fn Placement.start_guess(edit self, run: Run, is_stepped: Bool) {
  element = @types.root(run.element)
  new_kind = @guessing.kinds.size
  kind = @guessing.kind_of(element, run.stride)
  if kind == new_kind {
    count = @likely_count(run.first, run.stride, none)
    if count >= fewest_records {
      @guessing.covered.add_grid(kind, run.first, run.stride, count)
    }
  }

  if not @guessing.covered.add(run.first, kind) { return }
  @add_element(run, 0)

  is_leading = is_stepped or @types.members(element).any(((member, link)) => {
    member is not :field(..) or @types.is_dereferenced(link.child)
  })

  copied = if run.stride > 0 { @copied_reach(run) } else { 0 }
  (low, end) = @room_for(run)
  high = if copied > run.stride.abs() and run.first + copied <= end {
    end - copied + 1
  } else {
    end
  }

  edit queue = if is_leading { @guessing.leading } else { @guessing.plain }
  queue.push_back(@guessing.all.size)
  @guessing.by_type.get_or_insert(element, []).push(@guessing.all.size)
  @guessing.all.push(Guess {
    run,
    kind,
    reach: max(min(@types.extent(element), run.stride.abs()), copied),
    low,
    high,
    is_leading,
    is_stepped,
  })
}

// Returns how far an array's element is copied, by itself or by one of its own parts or arrays.
fn Placement.copied_reach(self, run: Run) -> Int {
  if @carrying.sources.is_empty() { return 0 }
  var reach = @types.copied_extent(run.element)
  for (member, link) in @types.members(run.element) {
    inner = @types.copied_extent(link.child)
    if inner == 0 or @types.root(link.child) == @types.root(run.element) { continue }
    match member {
      :part(offset) => reach = max(reach, offset + inner)
      :array(offset, stride, some(count)) if @has_room_for(run.first + offset, stride, count) =>
        reach = max(reach, offset + (count - 1) * stride + inner)
      else => {}
    }
  }

  reach
}

// An array inside another's element ends with that element.
fn Placement.room_for(self, run: Run) -> (Int, Int) {
  outer =
    @enclosing(run.parent, place => place.stride > run.stride.abs()) else return (0, @data.size)
  low = run.first - (run.first - outer.offset).floor_mod(outer.stride)
  (max(low, 0), low + outer.stride)
}

// Adds an element to one array, or ends it. Returns false if they have all ended.
fn Placement.advance_guess(edit self) -> Bool {
  index = (@guessing.leading.pop_front() else @guessing.plain.pop_front()) else return false
  if @guessing.all[index].run.count == 1 { @guess_sealed(index) }
  Guess { run, is_stepped, has_pointers, .. } = @guessing.all[index]
  if run.count == 0 or (is_stepped and @types.is_crowded(run.element)) { return true }
  if not has_pointers and @needs_guessed_band(run) {
    @guess_band(index)
  } else if @lengthen(index, checks_pointers: true) {
    @add_element(run, run.count)
    @guessing.grow_next(index)
  }

  true
}

// Counts one more element, for the caller to place. Returns false if the array ends or stops.
inline fn Placement.lengthen(edit self, index: Int, checks_pointers: Bool) -> Bool {
  guess = @guessing.all[index]
  next = guess.run.offset_of(guess.run.count)
  if not @has_room(guess, next) { return false }
  if @obstacle(guess, next) is some(offset) {
    // Only a careful attempt knows whether a pointer leads to an element, or will later.
    if @attempt is :hopeful and @placed.has(offset, u32(@types.root(guess.run.element))) {
      @attempt = :abandoned
    }

    @guessing.all[index].is_stopped = true
    @guessing.stopped.get_or_insert((offset, @types.root(guess.run.element)), []).push(index)
    return false
  }

  if checks_pointers and not @has_sound_pointers(guess.run.element, next) { return false }
  if not @guessing.covered.add(next, guess.kind) { return false }
  @guessing.all[index].run.count += 1
  true
}

fn Placement.has_room(self, guess: Guess, next: Int) -> Bool {
  guess.low <= next < guess.high and next + guess.reach <= @data.size
}

// If an element at `next` would take the array into another object, returns the offset at which
// finding the array's own type could change that.
fn Placement.obstacle(self, guess: Guess, next: Int) -> Int? {
  run = guess.run
  last = next - run.stride
  if run.stride < 0 and @starts.has(last) and not @can_pass_backward(run, last) { return last }

  // The code may name a field of the first element, and a pointer may lead to any element.
  (from, to) = if run.stride < 0 {
    (next + 1, last)
  } else {
    (if run.count == 1 { next } else { last + guess.reach }, next + guess.reach)
  }

  if @starts.count_in(from, to) == 0 { return none }
  stride = run.stride.abs()
  for at in next + max(from - next, 0) / stride * stride..to by stride {
    (low, high) = (if at == next { from } else { max(from, at) }, min(to, at + stride))
    if @starts.count_in(low, high) > @count_own_starts(run.element, at, low, high) { return at }
  }

  none
}

// An array that's walked backward starts at an address that the code names, unless the walk began
// there. It doesn't start at a pointer to one of its elements.
fn Placement.can_pass_backward(self, run: Run, last: Int) -> Bool {
  is_origin =
    run.count == 1 and (if run.parent is some(id) { @places[id].offset == last } else { true })
  is_origin or (@outermost.has(last, u32(@types.root(run.element))) and not @is_global(last))
}

fn Placement.is_global(self, at: Int) -> Bool {
  @globals.get(@globals.partition_point(((offset, _)) => offset < at)) is some((offset, _))
    and offset == at
}

// If an element is already known to be at `at`, counts the starts in from..to that are just that
// element, or one of its pointers to the same type.
fn Placement.count_own_starts(self, element: TypeId, at: Int, from: Int, to: Int) -> Int {
  root = @types.root(element)
  if not @placed.has(at, u32(root)) { return 0 }
  links = @types.members(root).count(((member, link)) => {
    :field(offset, 4) = member else return false
    is_among = offset > 0 and from <= at + offset < to
    is_among and @starts.has(at + offset) and @types.root(link.child) == root
  })

  links + Int(from <= at and @starts.has(at))
}

// Whether each pointer field of an element at `at` would be null or lead into the data.
inline fn Placement.has_sound_pointers(self, element: TypeId, at: Int) -> Bool {
  @types.members(element).all(((member, link)) => match member {
    :field(offset, 4) => @is_sound_word(at + offset, link.child)
    :source(offset, _) => @has_sound_carried_pointers(link.child, at + offset)
    else => true
  })
}

fn Placement.has_sound_carried_pointers(self, source: TypeId, at: Int) -> Bool {
  @types.members(source).all(((member, link)) => {
    :carried(offset, 4) = member else return true
    @is_sound_word(at + offset, link.child)
  })
}

inline fn Placement.is_sound_word(self, at: Int, content: TypeId) -> Bool {
  not (@types.is_dereferenced(content) and 0 <= at <= @data.size - 4) or @is_null_or_address(at)
}
