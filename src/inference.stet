// Turns what the code does with its values into types, merging those that must be the same.
import bitset { BitSet }
import parallel
import ./accesses { Width }
import ./columns { Column, Corrections }
import ./facts { Fact, Facts, Seen }
import ./handovers { Handovers }
import ./hints { Hints }
import ./machine { Damaged, Site }
import ./outline { Outline }
import ./tables { Tables, Use }
import ./types { Member, TypeId, Types }
import ./value { Base, Value }

// The bytes that a copy writes or reads, from wherever this type lies.
pub data Window { holder: TypeId, offset: Int, size: Int }

// The calls of the functions that hints say are copies.
pub data Copies {
  // These two have the same calls, in the same order.
  destinations: List<(Site, Window)> = [],
  sources: List<(Site, Window)> = [],
  uncarried: List<Site> = [],
}

pub data Inference {
  data_size: Size,
  types: Types,
  // The type at each offset in the data whose address is a constant in the code, in order.
  globals: List<(u32, TypeId)>,
  // The instructions that use a number as an address, so that we can't tell what they reach.
  untraced: List<Site>,
  // The instructions that pass on a number. Each is untraced too, if its type is dereferenced.
  numbers: List<(Site, TypeId)>,
  // The instructions whose indexes we may have taken to reach too much, with the elements' type.
  blurred: List<(Site, TypeId)> = [],
  hints: Hints = Hints {},
  copies: Copies = Copies {},
}

type Builder {
  found: Inference,
  // The types by their bases' keys. Those that only one function can name are kept for one piece.
  shared: Map<u64, TypeId> = Map(),
  local: Map<u64, TypeId> = Map(),
  // The last base that a pointer had, which the next usually has too.
  latest: (u64, TypeId)? = none,
  returning: BitSet,  // The functions whose results need a type.
  corrections: Corrections,
  indexed: List<(u64, TypeId)> = [],  // The type of each base that's indexed or steps, by its key.
}

// Repeats are dropped on several cores, a batch of pieces at a time. Few are left even if a table's
// functions are spread through the code.
const batch_count = 4

fn batch_size(pieces: [Facts]) -> Int { max(pieces.size.ceil_div(batch_count), 1) }

fn batches(pieces: [Facts]) -> List<[Facts]> { pieces.chunks(batch_size(pieces)).list() }

// The facts of the whole code, and its tables if it names any field by its address.
pub type Readings {
  as_written: List<Facts>,
  known: Tables?,
  outdated: List<Int> = [],
  updates: List<Facts> = [],
}

// It takes the whole code to tell which addresses are fields of which tables. So this reads each
// piece as it's written, and then reads those again that the tables change.
pub inline fn Readings.new<E>(
  heads: Outline,
  read_pieces: fn([Int], Tables) -> List<Facts> fails E | Damaged,
) -> Readings fails E | Damaged {
  heads.check()
  all = List.filled_by(heads.pieces.size, piece => piece)
  as_written = read_pieces(all, Tables.new())
  uses = parallel
    .map(batches(as_written), batch => {
      var distinct = Set<Use>()
      for piece in batch { distinct.extend(piece.uses) }

      distinct.keys()
    })
    .flatten()

  needs = tables.Needs {
    splits_early: as_written.any(piece => not piece.assumed_whole.is_empty()),
    named_by: as_written.any(piece => piece.has_addresses),
  }

  known = tables.group(uses, needs) else return Readings { as_written, known: none }
  outdated = all.filter(index => {
    known.is_chained
      or as_written[index].assumed_whole.any(
        ((address, factor)) => known.splits_early(address, factor)
      )
  })

  updates = read_pieces(outdated, known)
  Readings { as_written, known, outdated, updates }
}

pub fn Readings.infer(edit self, data_size: Size) -> Inference {
  known = @known else return learn_all(edit @as_written, data_size, Tables.new())
  for i, index in @outdated { swap(edit @as_written[index], edit @updates[i]) }
  var found = learn_all(edit @as_written, data_size, known)
  for i, index in @outdated { swap(edit @as_written[index], edit @updates[i]) }
  restore_sites(edit found, @as_written)
  found
}

fn learn_all(edit pieces: [Facts], data_size: Size, known: Tables) -> Inference {
  pieces.parallel_chunks(batch_size(pieces), (_, edit batch) => {
    var seen = Seen.new()
    for edit piece in batch { piece.settle(known, edit seen) }
  })

  is_needed = pieces.any(piece => not piece.handed_indexes.is_empty())
    and pieces.any(piece => piece.handlings.any(handling => handling is :scaled(_)))
  handed = handovers.follow(if is_needed { pieces.map(piece => piece.handlings[..]) } else { [] })

  // It takes all the types to tell which uses share an element, and a merge can't be undone.
  corrections = {
    Builder { found, indexed, .. } = take build(pieces, data_size, known, handed, Corrections.new())
    if not columns.may_need_corrections(found.types) { return found }
    needed = columns.corrections(columns_in(pieces, Map.of_pairs(indexed)), found.types)
    if needed.is_empty() { return found }
    needed
  }

  build(pieces, data_size, known, handed, corrections).found
}

// `holders` has the type of each base that's indexed or steps.
fn columns_in(pieces: [Facts], holders: Map<u64, TypeId>) -> List<Column> {
  var all = List<Column>()
  for piece in pieces {
    for position in piece.news {
      (reach, field) = piece.list[position].1.reach() else continue
      level = piece.located(reach)
      pointer = if field is some(distance) { level.at_field(distance) } else { level }
      if pointer.span.stride == 0 { continue }
      base = pointer.base.key()
      holder = holders.get(base) else panic("every pointer has been located")
      all.push(Column { holder, base, offsets: pointer.span, inset: pointer.inset })
    }
  }

  all
}

fn build(
  pieces: [Facts],
  data_size: Size,
  known: Tables,
  handed: Handovers,
  take corrections: Corrections,
) -> Builder {
  var builder = Builder {
    found: Inference { data_size, types: Types.new(), globals: [], untraced: [], numbers: [] },
    returning: BitSet.new(),
    corrections,
  }

  for piece in pieces {
    for function in piece.returning { builder.returning.add(function) }
  }

  for piece in pieces {
    builder.local.clear()
    for position in piece.news {
      (site, fact) = piece.list[position]
      builder.learn(site, fact, piece, known)
    }

    // These pointers have all been located by now, so the types stay as they are.
    for index in piece.handed_indexes {
      if handed.is_scaled(index.name, index.is_pointer) {
        builder.learn(index.site, :blur(index.pointer), piece, known)
      }
    }
  }

  builder.found.globals.sort_by_int(((offset, _)) => offset)
  builder
}

// A guess names the first instruction to index a constant address as it's written, even if one that
// uses a field's address comes earlier.
fn restore_sites(edit found: Inference, as_written: [Facts]) {
  named = Set.of(found.globals.map(((offset, _)) => offset))
  var by_member = Map<(u32, Member), Site>(), by_stride = Map<(u32, Int), Site>()
  for arrays in parallel.map(batches(as_written), batch => arrays_in(batch, named)) {
    for (offset, member), site in arrays {
      :array(_, stride, _) = member else continue
      _ = by_member.get_or_insert((offset, member), site)
      _ = by_stride.get_or_insert((offset, stride.abs()), site)
    }
  }

  for (offset, id) in found.globals {
    for (member, _) in copy found.types.members(id) {
      :array(first, stride, _) = member else continue

      // An array that starts outside the data is listed under the instruction that reaches there.
      if not 0 <= offset + first <= found.data_size { continue }
      site = by_member.get((offset, member)) else by_stride.get((offset, stride.abs()))
      found.types.set_site(id, member, site else continue)
    }
  }
}

// Finds the first site of each array at these constant addresses, as it's written.
fn arrays_in(pieces: [Facts], named: Set<u32>) -> Map<(u32, Member), Site> {
  var arrays = Map<(u32, Member), Site>()
  for piece in pieces { add_arrays(edit arrays, piece, named) }

  arrays
}

fn add_arrays(edit arrays: Map<(u32, Member), Site>, piece: Facts, named: Set<u32>) {
  var is_listed = List.filled(piece.reaches.size, false)
  for (site, fact) in piece.list {
    (reach, field) = fact.reach() else continue
    level = piece.reaches[reach].level
    :global(offset) = level.base else continue
    if level.span.stride == 0 { continue }

    // Another field of the same element is in the same array.
    if level.stays_in_element(field else 0) and replace(edit is_listed[reach], true) { continue }
    pointer = if field is some(distance) { level.at_field(distance) } else { level }
    if named.has(offset) {
      each_array(pointer, member => { _ = arrays.get_or_insert((offset, member), site) })
    }
  }
}

inline fn Builder.learn(edit self, site: Site, fact: Fact, piece: Facts, known: Tables) {
  match fact {
    :access(pointer, width) => _ = @content(piece.value(pointer), width, site)
    :transfer(pointer) => @bind(:result(site), @content(piece.value(pointer), 4, site))
    :untraced => @found.untraced.push(site)
    :assign(pointer, to) => @assign(piece.value(pointer), @type_of(to), site)
    :assign_number(to) => if @needs_type(to) {
      target = @type_of(to)
      @found.numbers.push((site, target))
    }
    :enter(reach, to) => @assign(piece.located(reach), @type_of(to), site)
    :blur(pointer) => {
      element = @locate(piece.value(pointer), site).0
      @found.blurred.push((site, element))
    }
    :address(offset) => _ = @type_of(:global(known.named_by(offset)))
    :destination(pointer, size) | :source(pointer, size) => {
      (holder, offset) = @locate(piece.value(pointer), site)
      edit ends = if fact is :source(..) {
        @found.copies.sources
      } else {
        @found.copies.destinations
      }

      ends.push((site, Window { holder, offset, size }))
    }
    :uncarried => @found.copies.uncarried.push(site)

    // The result's own type adds to the weight, which decides the order of later merges.
    :call(callee) => if @needs_type(:returned(callee)) {
      (returned, own) = (@type_of(:returned(callee)), @found.types.fresh())
      @found.types.merge(returned, own)
    }
  }
}

fn Builder.needs_type(self, base: Base) -> Bool {
  if base is :returned(function) { @returning.has(function) } else { true }
}

// Returns the base's type, having given it this one if it had none.
inline fn Builder.type_or(edit self, base: Base, id: TypeId) -> TypeId {
  edit by_base = if base is :global(_) | :parameter(..) | :returned(_) { @shared } else { @local }
  by_base.get_or_insert(base.key(), id)
}

fn Builder.type_of(edit self, base: Base) -> TypeId {
  next = TypeId(@found.types.count())
  known = @type_or(base, next)
  if known != next { return known }
  id = @found.types.fresh()
  if base is :global(offset) { @found.globals.push((offset, id)) }
  id
}

fn Builder.bind(edit self, base: Base, id: TypeId) { @found.types.merge(@type_or(base, id), id) }

// Notes an access, and returns the type of what it moves.
fn Builder.content(edit self, address: Value, width: Width, site: Site) -> TypeId {
  (holder, offset) = @locate(address, site)
  @found.types.child(holder, :field(offset, width), site)
}

fn Builder.assign(edit self, assigned: Value, target: TypeId, site: Site) {
  // A global holds the target's type and isn't merged with it. Otherwise, passing the first element
  // of a table to a function would turn everything else that the function is given into a table.
  (holder, offset) = @locate(assigned, site)
  is_whole_global = assigned.base is :global(_) and assigned.span.stride == 0
  pointee = if offset == 0 and not is_whole_global {
    holder
  } else {
    @found.types.child(holder, :part(offset), site)
  }

  @found.types.merge(pointee, target)
}

// Returns the type that a pointer leads into, and the offset within it. For a pointer that steps or
// has an index, that's the type of an array's elements.
fn Builder.locate(edit self, pointer: Value, site: Site) -> (TypeId, Int) {
  key = pointer.base.key()
  holder = if @latest is some((last_key, id)) and last_key == key {
    id
  } else {
    @type_of(pointer.base)
  }

  @latest = (key, holder)
  if pointer.span.stride == 0 { return (holder, pointer.span.anchor) }

  if @indexed.last() != (key, holder) { @indexed.push((key, holder)) }
  corrected = @corrections.apply(pointer)
  edit types = @found.types
  var element: TypeId? = none
  each_array(corrected, member => {
    child = types.child(holder, member, site)
    if element is some(first) { types.merge(first, child) } else { element = child }
  })

  (element else panic("there's always a first element"), corrected.inset)
}

// Every use of an array adds its first element as a member of its own, so that uses with different
// counts still share one type of element.
inline fn each_array(pointer: Value, visit: fn(Member)) {
  offsets = pointer.span
  (first, stride) = (offsets.anchor - pointer.inset, offsets.stride)
  visit(:array(first, stride, 1))
  if offsets.high() is none or offsets.low() is not none {
    visit(:array(first, stride, offsets.count()))
  }

  if offsets.low() is none { visit(:array(first, -stride, none)) }
}
