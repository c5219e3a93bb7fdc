// What one piece of the code does with its values, in order. Pointers are kept as the code writes
// them, so that most of it needn't be read again once the tables are known.
import ./accesses { Starts, Width }
import ./cells { cell_size }
import ./handovers { Handling }
import ./machine { Site }
import ./recent { pair }
import ./sums { Address }
import ./tables { Split, Tables, Use }
import ./value { Base, Value }

// Where a pointer leads, before any field's offset is added.
pub data Reach {
  level: Value,
  address: u32? = none,  // The offset of the constant address that it indexes, or steps from.
}

// One of the piece's reaches, plus the offset of a field.
pub data Pointer { reach: u32, field: i32 = 0 }

pub type Fact =
  | access(Pointer, width: u8)
  | transfer(Pointer)  // A 32-bit access, whose content has the base `:result(site)`.
  | untraced           // An access through a number.
  | assign(Pointer, to: Base)
  | assign_number(to: Base)  // The number may not be null.
  | enter(reach: u32, to: Base)  // It goes through an outer array, whose element gets this base.
  | blur(Pointer)  // It uses a pointer that may reach less than this says.
  | address(offset: u32)  // It puts a constant address in a register, if only to compare with.
  | call(callee: Site)  // Its result goes by the base `:returned(callee)`.
  // A hinted copy has both of these, or is uncarried if its size or a pointer isn't known.
  | destination(Pointer, size: u32)
  | source(Pointer, size: u32)
  | uncarried

// Returns the reach that a fact goes through, and the offset of its field if it has one.
pub inline fn Fact.reach(self) -> (u32, i32?)? {
  match self {
    :access(pointer, _) | :transfer(pointer) | :assign(pointer, _) | :blur(pointer) =>
      (pointer.reach, pointer.field)
    :destination(pointer, _) | :source(pointer, _) => (pointer.reach, pointer.field)
    :enter(outer, _) => (outer, none)
    :untraced | :assign_number(_) | :address(_) | :call(_) | :uncarried => none
  }
}

// A pointer with a limited index that's made from a parameter or a call's result. It's blurred if
// the named value turns out to be scaled.
pub data HandedIndex { site: Site, pointer: Pointer, name: Base, is_pointer: Bool }

pub type Facts {
  pub readonly list: List<(Site, Fact)> = [],
  pub readonly reaches: List<Reach> = [],
  // Once the tables are known, these have each reach's split, and the positions of the facts that
  // may say something new.
  splits: List<Split?> = [],
  pub readonly news: List<u32> = [],
  // The constant addresses that are indexed, or stepped from.
  pub readonly uses: List<Use> = [],
  // If the tables split one of these addresses for an index of this factor, the facts are out of
  // date.
  pub readonly assumed_whole: List<(Address, i32)> = [],
  // The functions whose results may be pointers.
  pub readonly returning: List<Site> = [],
  pub readonly has_addresses: Bool = false,
  pub readonly handlings: List<Handling> = [],
  pub readonly handed_indexes: List<HandedIndex> = [],
}

// Collects facts, and leaves out most repeats of a reach, a use or an assumption.
pub type Collector {
  facts: Facts = Facts {},
  latest_reaches: [u32; recent.slot_count] = [u32(0); recent.slot_count],
  latest_uses: [u32; recent.slot_count] = [u32(0); recent.slot_count],
  latest_assumed: [u32; recent.slot_count] = [u32(0); recent.slot_count],
}

pub fn Collector.new() -> Collector { Collector {} }

pub fn Collector.finish(take self) -> Facts {
  @facts.has_addresses = @facts.list.any(((_, fact)) => fact is :address(_))
  @facts.list.shrink_to_fit()
  @facts.reaches.shrink_to_fit()
  @facts.uses.shrink_to_fit()
  @facts.handlings.shrink_to_fit()
  take @facts
}

// Returns the item's position in the list, and adds it unless it's at `latest`.
inline fn intern<T: Equal + Copy>(edit items: List<T>, edit latest: u32, item: T) -> u32 {
  from item

  if not (latest < items.size and items[latest] == item) {
    latest = u32(items.size)
    items.push(item)
  }

  latest
}

pub inline fn Collector.add(edit self, site: Site, fact: Fact) { @facts.list.push((site, fact)) }

pub inline fn Collector.add_handling(edit self, handling: Handling) {
  @facts.handlings.push(handling)
}

pub fn Collector.add_handed(edit self, index: HandedIndex) { @facts.handed_indexes.push(index) }

pub inline fn Collector.add_use(edit self, use: Use) {
  slot = recent.slot_of(u64.wrap(use.address.offset), u64(use.stride))
  _ = intern(edit @facts.uses, edit @latest_uses[slot], use)
}

pub fn Collector.assume_whole(edit self, address: Address, factor: i32) {
  slot = recent.slot_of(u64.wrap(address.offset), u64.wrap(factor))
  _ = intern(edit @facts.assumed_whole, edit @latest_assumed[slot], (address, factor))
}

pub inline fn Collector.pointer(edit self, reach: Reach, field: i32 = 0) -> Pointer {
  (base, offsets) = (reach.level.base, reach.level.span)
  if base is :returned(function) { @facts.returning.push(function) }
  slot = recent.slot_of(base.key(), u64.wrap(offsets.high() else offsets.anchor + offsets.stride))
  Pointer { reach: intern(edit @facts.reaches, edit @latest_reaches[slot], reach), field }
}

pub fn Collector.assign(edit self, site: Site, reach: Reach, to: Base) {
  if reach.level.base is not :number {
    if to is :returned(function) { @facts.returning.push(function) }
    @add(site, :assign(@pointer(reach), to))
  } else if reach.level.span.single() != 0 {  // 0 is the null pointer.
    @add(site, :assign_number(to))
  }
}

// Returns a reach from the start of its table.
pub inline fn Facts.located(self, reach: u32) -> Value {
  level = @reaches[reach].level
  if @splits[reach] is some(split) { split.locate(level) } else { level }
}

pub inline fn Facts.value(self, pointer: Pointer) -> Value {
  @located(pointer.reach).at_field(pointer.field)
}

// Finds each reach's table, and the accesses that then only repeat earlier ones.
pub fn Facts.settle(edit self, known: Tables, edit seen: Seen) {
  var latest = 0
  @splits = @reaches.map(reach => {
    :global(base) = reach.level.base else return none
    known.split(reach.level.span.stride, Address { base, offset: try reach.address }, edit latest)
  })

  for position, (_, fact) in @list {
    if fact is :access(pointer, width) and seen.add(@value(pointer), width) == false { continue }
    @news.push(u32(position))
  }
}

// What has been seen of an array at a constant address: two of its lengths, each with its fields
// in one cell of the elements.
type Sighting { lengths: [Int; 2] = [-1, -1], fields: [Starts; 2] = [Starts {}, Starts {}] }

pub type Seen { sightings: Map<(u64, u64), Sighting> = Map(), latest: Size = 0 }

pub fn Seen.new() -> Seen { Seen {} }

// Returns false if the field has been seen with this length, or none if they aren't tracked.
inline fn Seen.add(edit self, reached: Value, width: Width) -> Bool? {
  :global(base) = reached.base else return none
  (offsets, inset) = (reached.span, u32(reached.inset))
  if offsets.stride == 0 { return none }
  key = (
    pair(base, try u32.of((try offsets.low()) - inset)),
    pair(u32(offsets.stride), inset / cell_size),
  )
  if not (@latest < @sightings.size and @sightings.key_at(@latest) == key) {
    @latest = @sightings.position_or_insert(key, Sighting {})
  }

  edit sighting = @sightings.value_at(@latest)
  (length, lane) = ((offsets.high() else offsets.anchor) - offsets.anchor, inset % cell_size)
  is_new_length = (sighting.lengths[0] != length) & (sighting.lengths[1] != length)
  if is_new_length {
    sighting.lengths = [length, sighting.lengths[0]]
    sighting.fields = [Starts {}, sighting.fields[0]]
  }

  edit fields = sighting.fields[Int(sighting.lengths[0] != length)]
  is_new = not cells.has(fields.of_width(width), lane)
  if is_new { fields.add(lane, width) }
  is_new
}
