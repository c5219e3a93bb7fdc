// Turns what the code does with its values into types, merging those that must be the same.
import ./accesses { Width }
import ./flow { Fact }
import ./handovers { Link }
import ./hints { Hints }
import ./machine { Program, Site }
import ./tables { Tables, Use }
import ./types { Member, TypeId, Types }
import ./value { Base, Value }

// A call of a hinted copy. Each pointer is an offset from wherever a type lies.
pub data Call { site: Site, to: (TypeId, Int), from: (TypeId, Int), size: Int }

pub data Inference {
  data_size: Size,
  types: Types,
  // The type at each offset in the data whose address is a constant in the code, in order.
  globals: List<(u32, TypeId)>,
  // The instructions that use a number as an address, so that we can't tell what they reach.
  untraced: List<Site>,
  // The instructions that pass on a number. Each is untraced too, if its type is dereferenced.
  numbers: List<(Site, TypeId)>,
  // The instructions whose indexes we may have taken to reach too much, with the elements' type.
  blurred: List<(Site, TypeId)> = [],
  calls: List<Call> = [],
  uncarried: List<Site> = [],
}

type Builder {
  found: Inference,
  by_base: Map<Base, TypeId>,
  uses: Set<Use> = Set(),
  links: List<Link> = [],
  limited: List<(Site, Value, (Base, Bool))> = [],
  insets: Map<Value, Int>,  // For each pointer that reads ahead, the inset to use.
  indexed: List<(TypeId, Value)> = [],
}

// It takes the whole code to tell which addresses are fields of which tables. If any are, the code
// is read a second time.
pub fn infer(program: Program, data_size: Size, hints: Hints) -> Inference {
  as_written = read_code(program, data_size, Tables.new(), hints, Map())
  grouped = tables.group(as_written.uses.keys())
  known = grouped else Tables.new()
  insets = read_code(program, data_size, known, hints, Map()).insets_ahead()
  var found = read_code(program, data_size, known, hints, insets).found
  if grouped is not none { ArraySites.of(as_written.found).restore(edit found) }
  found
}

// An array's records start at its lowest use. A use that's in a later record than another of its
// element, and has a lower limit, gets an element that starts with that record.
fn Builder.insets_ahead(self) -> Map<Value, Int> {
  var insets = Map<Value, Int>()
  for (holder, pointer) in @indexed {
    if pointer.span.low is none { continue }
    (anchor, stride) = (pointer.span.anchor, pointer.span.stride)
    alike = @indexed.filter_map(((id, other)) => {
      is_alike = @found.types.root(id) == @found.types.root(holder) and other.span.stride == stride
      if is_alike and other.span.low is not none { other } else { none }
    })

    var start = anchor
    while alike.first_where(
      other => other.span.anchor < start <= (other.span.high else other.span.anchor + stride)
    ) is some(lower) {
      start = lower.span.anchor
    }

    record = anchor - (anchor - start) % stride
    var before = 0, after = 0
    for other in alike {
      if other.span.anchor - other.inset != anchor - pointer.inset { continue }
      edit longest = if other.span.anchor < record { before } else { after }
      longest = max(longest, other.span.count() else Int.max_value())
    }

    if after < before { insets[pointer] = anchor - record }
  }

  insets
}

fn read_code(
  program: Program,
  data_size: Size,
  known: Tables,
  hints: Hints,
  take insets: Map<Value, Int>,
) -> Builder {
  found = Inference { data_size, types: Types.new(), globals: [], untraced: [], numbers: [] }
  var builder = Builder { found, by_base: Map(), insets }
  for function in program.functions {
    if (hints.fills + hints.copies).has(Site(function.start)) { continue }
    flow.follow(
      program,
      function,
      data_size,
      known,
      hints,
      (site, fact) => builder.learn(site, fact),
    )
  }

  scaled = handovers.follow(builder.links)
  for (site, pointer, index) in copy builder.limited {
    if scaled.has(index) { builder.learn(site, :blur(pointer)) }
  }

  builder.found.globals.sort_by_int(((offset, _)) => offset)
  builder
}

// The first instruction to index each constant address as it's written. A guess names one of those,
// even if an instruction that uses a field's address comes earlier.
type ArraySites { by_member: Map<(u32, Member), Site>, by_stride: Map<(u32, Int), Site> }

fn ArraySites.of(take found: Inference) -> ArraySites {
  var sites = ArraySites { by_member: Map(), by_stride: Map() }
  for (offset, id) in found.globals {
    for member, link in found.types.members(id) {
      :array(_, stride, _) = member else continue
      sites.by_member[(offset, member)] = link.site
      _ = sites.by_stride.get_or_insert((offset, stride.abs()), link.site)
    }
  }

  sites
}

fn ArraySites.restore(self, edit found: Inference) {
  for (offset, id) in found.globals {
    for member in found.types.members(id).keys() {
      :array(first, stride, _) = member else continue

      // An array that starts outside the data is listed under the instruction that reaches there.
      if not 0 <= offset + first <= found.data_size { continue }
      site = @by_member.get((offset, member)) else @by_stride.get((offset, stride.abs()))
      found.types.set_site(id, member, site else continue)
    }
  }
}

fn Builder.learn(edit self, site: Site, fact: Fact) {
  match fact {
    :load(address, width) => if @content(address, width, site) is some(content) {
      @bind(:result(site), content)
    } else if width == 4 {
      @assign(value.unknown_number(), @type_of(:result(site)), site)
    }
    :store(address, width, stored) => if @content(address, width, site) is some(content) {
      @assign(stored, content, site)
    }
    :assign(assigned, base) => @assign(assigned, @type_of(base), site)
    :blur(pointer) => if pointer.base is not :number {
      element = @locate(pointer, site).0
      @found.blurred.push((site, element))
    }
    :address(offset) => _ = @type_of(:global(offset))
    :index(use) => _ = @uses.add(use)
    :copies(to, from, size) => {
      call = Call { site, to: @locate(to, site), from: @locate(from, site), size }
      @found.calls.push(call)
    }
    :uncarried => @found.uncarried.push(site)
    :link(link) => @links.push(link)
    :limited(pointer, name, is_pointer) => @limited.push((site, pointer, (name, is_pointer)))
  }
}

fn Builder.type_of(edit self, base: Base) -> TypeId {
  if @by_base.get(base) is some(id) { return id }
  id = @found.types.fresh()
  @by_base[base] = id
  if base is :global(offset) { @found.globals.push((offset, id)) }
  id
}

fn Builder.bind(edit self, base: Base, id: TypeId) {
  @found.types.merge(@by_base.get_or_insert(base, id), id)
}

// Notes an access. If it's wide enough to move a pointer, returns the type of what it moves.
fn Builder.content(edit self, address: Value, width: Width, site: Site) -> TypeId? {
  if address.base is :number {
    @found.untraced.push(site)
    return none
  }

  (holder, offset) = @locate(address, site)
  content = @found.types.child(holder, :field(offset, width), site)
  if width == 4 { content } else { none }
}

fn Builder.assign(edit self, assigned: Value, target: TypeId, site: Site) {
  if assigned.base is :number {
    // 0 is the null pointer.
    if assigned.span.single() != 0 { @found.numbers.push((site, target)) }
    return
  }

  // A global holds the target's type and isn't merged with it. Otherwise, passing the first element
  // of a table to a function would turn everything else that the function is given into a table.
  (holder, offset) = @locate(assigned, site)
  is_whole_global = assigned.base is :global(_) and assigned.span.stride == 0
  pointee = if offset == 0 and not is_whole_global {
    holder
  } else {
    @found.types.child(holder, :part(offset), site)
  }

  @found.types.merge(pointee, target)
}

// Returns the type that a pointer leads into, and the offset within it. For a pointer that steps or
// has an index, that's the type of an array's elements.
fn Builder.locate(edit self, pointer: Value, site: Site) -> (TypeId, Int) {
  holder = @type_of(pointer.base)
  offsets = pointer.span
  if offsets.stride == 0 { return (holder, offsets.anchor) }

  // Every use of an array adds its first element as a member of its own, so that uses with
  // different counts still share one type of element.
  @indexed.push((holder, pointer))
  inset = @insets.get(pointer) else pointer.inset
  (first, stride) = (offsets.anchor - inset, offsets.stride)
  edit types = @found.types
  element = types.child(holder, :array(first, stride, 1), site)
  if offsets.high is none or offsets.low is not none {
    types.merge(element, types.child(holder, :array(first, stride, offsets.count()), site))
  }

  if offsets.low is none {
    types.merge(element, types.child(holder, :array(first, -stride, none), site))
  }

  (element, inset)
}
