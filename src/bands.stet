// The elements of an array may overlap, if far more of their fields or bytes are used or copied
// than fit in its stride. Each access would then be found again from many elements. So they get
// just one place, a band, whose tasks leave out the offsets that an earlier task has had.
part of placement

type Banding {
  steps: Int = 0,  // The steps that elements which overlap have taken, or would have.
  covered: Coverage = Coverage.new(),  // The accesses that bands have made, by width.
}

// Returns the steps that one element would take, if they're too many for its stride, or else 0.
fn Placement.overlap(self, run: Run) -> Int {
  steps = @types.members(run.element).size + @copied_reach(run)
  if steps > 4 * run.stride.abs() + 16 { steps } else { 0 }
}

// Counts the steps for this many elements, and returns true if they're better placed as a band.
fn Placement.needs_band(edit self, run: Run, count: Int) -> Bool {
  steps = @overlap(run) * count
  @banding.steps += steps
  if steps == 0 or @banding.steps <= @patience { return false }
  if @attempt is :hopeful { @attempt = :abandoned }
  @attempt is :careful
}

// The same, for a guess's next element. Looking for pointers takes a step for each byte of one
// element, so it waits until the guess has taken as many.
fn Placement.needs_guessed_band(edit self, run: Run) -> Bool {
  @needs_band(run, 1) and @overlap(run) * run.count >= @types.extent(run.element)
}

// Takes in a guess's elements at once, for as long as they meet no pointer. Those have to be
// followed in turn, since they may end the guess.
fn Placement.guess_band(edit self, index: Int) {
  run = @guessing.all[index].run
  lowest = @types.members(run.element).map(((member, _)) => member.offset()).min() else 0
  (extent, stride) = (max(@types.extent(run.element), @copied_reach(run)), run.stride)
  var next = run.offset_of(run.count)
  var has_pointers =
    @types.has_pointers(run.element) or @has_pointer_in(next + lowest, next + extent)
  while not has_pointers and @lengthen(index, checks_pointers: false) {
    next += stride
    edge = next + if stride > 0 { extent - stride } else { lowest }
    has_pointers = @has_pointer_in(edge, edge + stride.abs())
  }

  count = @guessing.all[index].run.count - run.count
  if count > 0 {
    @add_band(Run { ..run, first: run.offset_of(run.count), count })
  }

  @guessing.all[index].has_pointers = has_pointers
  if has_pointers { @guessing.grow_next(index) }
}

// The band comes just after a place for each of its elements. Those have no tasks.
fn Placement.add_band(edit self, run: Run) {
  if run.count == 1 { return @add_element(run, 0) }
  band = band_of(run)
  for index in 0..run.count { @places.push(band.element(index)) }

  @mark_each(band)
  @add_new(band)
}

fn band_of(run: Run) -> Place {
  Place {
    offset: u32(min(run.first, run.offset_of(run.count - 1))),
    type_id: run.element,
    parent: run.parent,
    stride: u32(run.stride.abs()),
    count: u32(run.count),
  }
}

fn Place.element(self, index: Int) -> Place {
  Place { ..self, offset: u32(@offset + index * @stride), count: 0 }
}

fn Placement.mark_each(edit self, place: Place) {
  for index in 0..place.count { _ = @mark(place.element(index)) }
}

// The offsets that a member has in a place's elements.
fn Place.row(self, member: Member) -> Row {
  first = @offset + member.offset()
  Row { first, last: first + (@count - 1) * @stride, stride: max(@stride, 1) }
}

fn Placement.apply_to_band(edit self, task: Task) {
  band = @places[task.place]
  match task.member {
    :field(_, width) | :carried(_, width) => {
      all = band.row(task.member)
      inside = all.within(0, @data.size - width)
      if inside != all and task.member is :field(..) {
        @outside.add((task.link.site, band.type_id))
      }

      for row in @banding.covered.add_row(u32(width), inside else return) {
        for at in row.first..=row.last by row.stride { @add_access(at, width, task.link) }
      }
    }
    :destination(_, size) => @add_destination(band.row(task.member), size, task.link.child)
    :source(..) => @add_new(band_of(@inner_run(task) else return))
    :part(_) if @is_copied_leaf(task.link.child) => {
      run = @inner_run(task)
      if run?.count != band.count { @outside.add((task.link.site, task.link.child)) }
      @add_band(run else return)
    }
    :part(_) | :array(..) => for id in task.place - band.count..task.place {
      if @types.is_crowded(band.type_id) { break }
      @apply(Task { ..task, place: id })
    }
  }
}

// Returns the places of a member's child in a band's elements, unless they're all outside the data.
fn Placement.inner_run(self, task: Task) -> Run? {
  Row { first, last, stride } = try @places[task.place].row(task.member).within(0, @data.size)
  Link { child, site } = task.link
  Run {
    element: child,
    parent: task.place,
    first,
    stride,
    count: (last - first) / stride + 1,
    site,
  }
}

// Nothing is embedded in such a part, so it makes no difference if it's placed as an element.
fn Placement.is_copied_leaf(self, id: TypeId) -> Bool {
  @types.copied_extent(id) > 0
    and @types.members(id).all(((member, _)) => member is not :part(_) | :array(..))
}

// Visits the fields of every place, or else their carried accesses. It leaves out crowds, and may
// leave out repeats.
pub inline fn Placement.each_access(self, is_carried: Bool, visit: fn(Int, Width, Site)) {
  var banded = Coverage.new()
  for place in @places[@carrying.sources.size..] {
    if place.count == 0 or @types.is_crowded(place.type_id) { continue }
    for (member, link) in @types.members(place.type_id) {
      (:field(_, width) | :carried(_, width)) = member else continue
      if (member is :carried(..)) != is_carried { continue }
      if place.count == 1 {
        visit(place.offset + member.offset(), width, link.site)
        continue
      }

      for row in banded.add_row(u32(width), place.row(member).within(0, @data.size) else continue) {
        for at in row.first..=row.last by row.stride { visit(at, width, link.site) }
      }
    }
  }
}
