// The elements of an array may overlap, if far more of their fields or bytes are used or copied
// than fit in its stride. Each access would then be found again from many elements. So they're
// just one instance, a band, whose tasks leave out the offsets that an earlier task has had.
part of placement

type Band {
  lowest: Place,  // The element that comes first in the data.
  count: Int,
  // The elements are places too, though the band does their tasks. The bytes that a copy reads need
  // no places, since nothing lies within them.
  elements: PlaceRange,
}

type PlaceRange { from: PlaceId, to: PlaceId }

type Banding {
  all: List<Band> = [],
  steps: Int = 0,  // The steps that elements which overlap have taken, or would have.
  covered: Coverage = Coverage.new(),  // The accesses that bands have made, by width.
}

// Returns the steps that one element would take, if they're too many for its stride, or else 0.
fn Placement.overlap(self, run: Run) -> Int {
  steps = @types.members(run.element).size + @copied_reach(run)
  if steps > 4 * run.stride.abs() + 16 { steps } else { 0 }
}

// Counts the steps for this many elements, and returns true if they're better placed as a band.
fn Placement.needs_band(edit self, run: Run, count: Int) -> Bool {
  steps = @overlap(run) * count
  @banding.steps += steps
  if steps == 0 or @banding.steps <= @patience { return false }
  if @attempt is :hopeful { @attempt = :abandoned }
  @attempt is :careful
}

// The same, for a guess's next element. Looking for pointers takes a step for each byte of one
// element, so it waits until the guess has taken as many.
fn Placement.needs_guessed_band(edit self, run: Run) -> Bool {
  @needs_band(run, 1) and @overlap(run) * run.count >= @types.extent(run.element)
}

// Takes in a guess's elements at once, for as long as they meet no pointer. Those have to be
// followed in turn, since they may end the guess.
fn Placement.guess_band(edit self, index: Int) {
  run = @guessing.all[index].run
  lowest = @types.members(run.element).map(((member, _)) => member.offset()).min() else 0
  (extent, stride) = (max(@types.extent(run.element), @copied_reach(run)), run.stride)
  var next = run.offset_of(run.count)
  var has_pointers =
    @types.has_pointers(run.element) or @has_pointer_in(next + lowest, next + extent)
  while not has_pointers and @lengthen(index, checks_pointers: false) {
    next += stride
    edge = next + if stride > 0 { extent - stride } else { lowest }
    has_pointers = @has_pointer_in(edge, edge + stride.abs())
  }

  count = @guessing.all[index].run.count - run.count
  if count > 0 {
    @add_band(Run { ..run, first: run.offset_of(run.count), count })
  }

  @guessing.all[index].has_pointers = has_pointers
  if has_pointers { @guessing.grow_next(index) }
}

fn Placement.add_band(edit self, run: Run) {
  if run.count == 1 { return @add_element(run, 0) }
  var band = @band_of(run)
  for index in 0..run.count { @places.push(band.element(index)) }

  band.elements.to = PlaceId(@places.size)
  @mark_band(band)
  @add_new_band(band)
}

// Adds the bytes that a copy reads from each of a band's elements.
fn Placement.add_source_band(edit self, run: Run) {
  band = @band_of(run)
  if run.count == 1 { @add_new(band.lowest) } else { @add_new_band(band) }
}

fn Placement.add_new_band(edit self, band: Band) {
  @types.add_instance(band.lowest.type_id, :band(u32(@banding.all.size)))
  @banding.all.push(band)
}

// Returns a band whose elements have no places yet.
fn Placement.band_of(self, run: Run) -> Band {
  lowest = Place {
    offset: u32(min(run.first, run.offset_of(run.count - 1))),
    type_id: run.element,
    parent: run.parent,
    stride: u32(run.stride.abs()),
  }

  next = PlaceId(@places.size)
  Band { lowest, count: run.count, elements: PlaceRange { from: next, to: next } }
}

fn Band.element(self, index: Int) -> Place {
  Place { ..@lowest, offset: u32(@lowest.offset + index * @lowest.stride) }
}

fn Placement.mark_band(edit self, band: Band) {
  for index in 0..band.count { _ = @mark(band.element(index)) }
}

// Returns where this offset is in each element.
fn Band.row(self, offset: Int) -> Row {
  first = @lowest.offset + offset
  Row { first, last: first + (@count - 1) * @lowest.stride, stride: max(@lowest.stride, 1) }
}

fn Placement.apply_to_band(edit self, band: Band, member: Member, link: Link) {
  match member {
    :field(offset, width) | :carried(offset, width) => {
      all = band.row(offset)
      inside = all.within(0, @data.size - width)
      if inside != all and member is :field(..) { @outside.add((link.site, band.lowest.type_id)) }

      for row in @banding.covered.add_row(u32(width), inside else return) {
        for at in row.first..=row.last by row.stride { @add_access(at, width, link) }
      }
    }
    :destination(offset, size) => @add_destination(band.row(offset), size, link.child)
    :source(offset, _) => @add_source_band(@inner_run(band, offset, link) else return)
    :part(offset) if @is_copied_leaf(link.child) => {
      run = @inner_run(band, offset, link)
      if run?.count != band.count { @outside.add((link.site, link.child)) }
      @add_band(run else return)
    }
    :part(_) | :array(..) => for id in band.elements.from..band.elements.to {
      if @types.is_crowded(band.lowest.type_id) { break }
      @apply(id, member, link)
    }
  }
}

// Returns the places of a member's child in a band's elements, unless they're all outside the data.
// The lowest element stands for the others as their parent.
fn Placement.inner_run(self, band: Band, offset: Int, link: Link) -> Run? {
  Row { first, last, stride } = try band.row(offset).within(0, @data.size)
  Run {
    element: link.child,
    parent: band.elements.from,
    first,
    stride,
    count: (last - first) / stride + 1,
    site: link.site,
  }
}

// Nothing is embedded in such a part, so it makes no difference if it's placed as an element.
fn Placement.is_copied_leaf(self, id: TypeId) -> Bool {
  @types.copied_extent(id) > 0
    and @types.members(id).all(((member, _)) => member is not :part(_) | :array(..))
}
