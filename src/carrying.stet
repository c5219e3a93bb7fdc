// Carries the accesses in each hinted copy's destination back to its source.
//
// The bytes at each end of a copy have a type, which all calls with that pointer and size share. An
// access in any place of the destination becomes a member of its type, and from there of each
// source's. So no step is taken for each pair of places, or for each call at each place.
part of placement

// One place that a copy writes to. In a band, it has many starts.
type Destination { starts: Row, size: Int, bytes: TypeId }

fn Destination.end(self) -> Int { @starts.last + @size }

type Carrying {
  // For each move, the type of the bytes that it reads. A move is an instance of the type of those
  // that it writes, so it gets a task for each access there.
  sources: List<TypeId> = [],
  destinations: List<Destination> = [],
  ranges: Ranges = Ranges.new(),  // The same, by their positions in that list.
  // What made each access, by offset and width.
  sites: SortedMap<(u32, u8), Site> = SortedMap.new(),
  // The offsets that have been carried from bands, with an id for each type, width and content.
  banded: Coverage = Coverage.new(),
  ids: Map<(TypeId, Width, TypeId?), u32> = Map(),
}

// A copy writes start..end of one type, and reads `distance` bytes further into another.
type Move { site: Site, to: TypeId, from: TypeId, distance: Int, start: Int, end: Int }

// Every constant address is given as an offset from the first, so that their copies can be joined.
fn Placement.moves(self) -> List<Move> {
  addresses = Map.of(@globals, ((offset, id)) => (id, Int(offset)))
  ends = (@copies.destinations + @copies.sources).map(((_, window)) => {
    address = addresses.get(window.holder) else return (@types.root(window.holder), window.offset)
    (@globals[0].1, address - @globals[0].0 + window.offset)
  })

  List.filled_by(@copies.sources.size, index => {
    (site, window) = @copies.sources[index]
    ((to, start), (from, offset)) = (ends[index], ends[@copies.sources.size + index])
    Move { site, to, from, distance: offset - start, start, end: start + window.size }
  })
}

// Makes one move of those that overlap, so that their accesses are carried just once.
fn joined(take moves: List<Move>) -> List<Move> {
  moves.sort_by(move => (Int(move.to), Int(move.from), move.distance, move.start))
  var all = List<Move>()
  for move in moves {
    if edit all.last() is some(last) and last.can_join(move) {
      last.end = max(last.end, move.end)
    } else {
      all.push(move)
    }
  }

  all
}

// A source that starts before its pointer may be outside the data, and then carries nothing.
fn Move.can_join(self, next: Move) -> Bool {
  // Joining them carries no access that both would cut.
  claim every at: Int, width: Width {
    if result and @start <= at and at + width <= max(@end, next.end) {
      at + width <= @end or (next.start <= at and at + width <= next.end)
    }
  }

  (@to, @from, @distance) == (next.to, next.from, next.distance)
    and (next.start == @start or (@start + @distance >= 0 and next.start <= @end - 3))
}

// This has to come before any places.
fn Placement.add_copies(edit self) {
  if @copies.sources.is_empty() { return }
  var written = List<TypeId>()
  for Move { site, to, from, distance, start, end } in joined(@moves()) {
    written.push(@types.child(to, :destination(start, end - start), site))
    @carrying.sources.push(@types.child(from, :source(start + distance, end - start), site))
  }

  @whereabouts.grow_to(@types.count(), Whereabouts {})
  for index, bytes in written { @types.add_instance(bytes, :move(u32(index))) }
}

fn Placement.add_destination(edit self, starts: Row, size: Int, bytes: TypeId) {
  destination = Destination { starts, size, bytes }
  (from, to) = (max(starts.first, 0), min(destination.end(), @data.size))
  if from >= to { return }
  @carrying.ranges.add(u32(from), u32(to), u32(@carrying.destinations.size))
  @carrying.destinations.push(destination)
  known = @carrying.sites.iter().at_least((u32(from), 0)).at_most((u32(to - 1), 4))
  for ((start, width), site) in known.map((key, site) => (key, site)) {
    @carry_from(destination, start, width, site)
  }
}

// Call this once an access has been noted.
inline fn Placement.carry_back(edit self, at: Size, width: Width, site: Site) {
  if not @carrying.sources.is_empty() { @carry_if_new(at, width, site) }
}

fn Placement.carry_if_new(edit self, at: Size, width: Width, site: Site) {
  count = @carrying.sites.size
  edit first = @carrying.sites.get_or_insert((u32(at), u8(width)), site)
  first = min(first, site)
  if @carrying.sites.size == count { return }
  for index in @carrying.ranges.holding(u32(at)) {
    @carry_from(@carrying.destinations[index], at, width, site)
  }
}

fn Placement.carry_from(edit self, destination: Destination, at: Size, width: Width, site: Site) {
  Row { first, last, stride } =
    destination.starts.within(at + width - destination.size, at) else return
  content = if width == 4 { @content_at(at) } else { none }
  if first == last {
    return @carry(destination.bytes, at - first, width, site, content)
  }

  next_id = u32(@carrying.ids.size)
  key = (destination.bytes, width, content.map(id => @types.root(id)))
  id = @carrying.ids.get_or_insert(key, next_id)
  for row in @carrying.banded.add_row(id, Row { first: at - last, last: at - first, stride }) {
    for offset in row.first..=row.last by stride {
      @carry(destination.bytes, offset, width, site, content)
    }
  }
}

// Does one of a move's tasks.
fn Placement.carry_to_source(edit self, source: TypeId, member: Member, link: Link) {
  :carried(offset, width) = member else panic("a destination has only those")
  @carry(source, offset, width, link.site, if width == 4 { link.child } else { none })
}

// Merging a word's content at once would make it a pointer if it's only followed at the source.
fn Placement.carry(
  edit self,
  bytes: TypeId,
  offset: Int,
  width: Width,
  site: Site,
  content: TypeId?,
) {
  carried = @types.carry(bytes, offset, width, site)
  @whereabouts.grow_to(@types.count(), Whereabouts {})
  @types.merge_once_dereferenced(content else return, carried)
}

// Visits each access that's hinted or carried, with what made it.
pub fn Placement.each_indirect(self, visit: fn(Int, Width, Site)) {
  @hints.each_field(@data.size, (at, width, site) => visit(at, width, site))
  if not @carrying.sources.is_empty() { @each_access(is_carried: true, visit: visit) }
}
