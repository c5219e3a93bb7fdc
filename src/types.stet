// The inferred types, in a union-find forest. A type describes the memory that a pointer leads to.
//
// Finding a type in the data can show that two more types are the same, which gives them members
// that have to be found in turn. So each type also keeps its instances, and every new pairing of an
// instance with a member becomes a task. No pairing is worked on twice, however the merges cascade.
import ./accesses { Width }
import ./machine { Site }

pub type TypeId = index of Types.nodes

// Something at an offset from a pointer. Each member has a child type.
pub type Member =
  // The child is what the field's content points to, if anything.
  | field(offset: Int, Width)
  // The code passes on a pointer to this offset, and the child is the type that's there.
  | part(offset: Int)
  // The child is the elements' type. An array with no count may have a negative stride.
  | array(offset: Int, stride: Int, count: Int?)
  // A hinted copy writes or reads these bytes. The child has the accesses that are carried.
  | destination(offset: Int, size: Int)
  | source(offset: Int, size: Int)
  // One of those, which is like a field. It's the only member that's added after the instances.
  | carried(offset: Int, Width)

pub inline fn Member.offset(self) -> Int {
  match self {
    :field(offset, _) | :part(offset) | :array(offset, _, _) => offset
    :destination(offset, _) | :source(offset, _) | :carried(offset, _) => offset
  }
}

// How many bytes it's known to have.
pub fn Member.size(self) -> Int {
  match self {
    :field(_, width) | :carried(_, width) => width
    :destination(_, size) | :source(_, size) => size
    :part(_) | :array(..) => 1
  }
}

// `site` is an instruction that revealed the member.
pub data Link { child: TypeId, site: Site }

// Somewhere in the data that has a type.
pub type PlaceId = u32

// Something that has a type. Each case has a position in one of the placement module's lists.
pub type Instance =
  | place(PlaceId)
  | band(u32)  // Many elements of an array, which overlap.
  | move(u32)  // A hinted copy, which has the type of the bytes that it writes.

pub data Task { instance: Instance, member: Member, link: Link }

// The tasks of one instance for some of a type's members, to be done from the last to the first.
type Tasks { instance: Instance, owner: TypeId, from: u32, to: u32 }

// A type that had instances, and is no longer a root. What was filed under it has to be filed
// again.
pub data Merge { former: TypeId, instances: List<Instance> }

// The most that goes through a type or one of its parts: a hinted copy, or a load or a store.
type Usage = unused | copied | accessed

type Node {
  weight: Int = 1,  // Counts all that has been added to this node, or to any that merged into it.
  members: List<(Member, Link)> = [],  // In the order in which they were added.
  extent: Int = 1,  // Where the last of them ends, if that's past the first byte.
  copied_extent: Int = 0,  // The same, for just the bytes that are copied.
  usage: Usage = :unused,  // Until it's used, the type has no tasks.
  is_crowded: Bool = false,  // If it is, the type has no more tasks.
  holders: List<TypeId> = [],  // The types that are used at least as much as this one.
}

// A type with more members than this has them hashed.
const most_members_scanned = 32

pub type Types {
  nodes: List<Node>,
  parents: List<TypeId>,
  positions: Map<(TypeId, Member), u32> = Map(),
  instances: List<List<Instance>> = [],  // By type, once any type has one.
  tasks: List<Tasks> = [],
  merges: List<Merge> = [],
  followers: Map<TypeId, List<TypeId>> = Map(),  // What each root will merge with once it's used.
  // These are empty between calls, and are kept only for their memory.
  unmarked: List<TypeId> = [],
  unmerged: List<(TypeId, TypeId)> = [],
}

// The child of every field that's too narrow for a pointer. It never merges with another type.
const nothing = TypeId(0)

pub fn Types.new() -> Types { Types { nodes: [Node {}], parents: [nothing] } }

pub fn Types.count(self) -> Size { @nodes.size }

pub fn Types.fresh(edit self) -> TypeId {
  id = TypeId(@nodes.size)
  @nodes.push(Node {})
  @parents.push(id)
  id
}

// Returns the one id that stands for this type and all that have merged with it. The lighter tree
// always goes under the heavier, so the path is at most logarithmic.
pub fn Types.root(self, id: TypeId) -> TypeId {
  var at = id
  while @parents[Int(at)] != at { at = @parents[Int(at)] }
  at
}

pub fn Types.members(self, id: TypeId) -> [(Member, Link)] { @nodes[@root(id)].members }

pub fn Types.extent(self, id: TypeId) -> Int { @nodes[@root(id)].extent }

pub fn Types.copied_extent(self, id: TypeId) -> Int { @nodes[@root(id)].copied_extent }

// Whether any type's members pass the test.
pub inline fn Types.has_any(self, test: fn([(Member, Link)]) -> Bool) -> Bool {
  @nodes.any(node => test(node.members))
}

inline fn Types.position(self, root: TypeId, member: Member) -> Int? {
  members = @nodes[root].members[..]
  if members.size > most_members_scanned { return Int(try @positions.get((root, member))) }
  members.find_where(((own, _)) => own == member)
}

fn Types.add_member(edit self, root: TypeId, member: Member, link: Link) {
  edit node = @nodes[root]
  end = member.offset() + member.size()
  node.extent = max(node.extent, end)
  if member is :destination(..) | :source(..) { node.copied_extent = max(node.copied_extent, end) }
  edit members = @nodes[root].members
  members.push((member, link))
  if members.size <= most_members_scanned { return }
  unhashed = if members.size == most_members_scanned + 1 { 0 } else { members.size - 1 }
  for at in unhashed..members.size { @positions[(root, members[at].0)] = u32(at) }
}

// Whether any load, store or hinted copy goes through this type or one of its parts. Every 32-bit
// value has a type, and this is what tells a pointer from a number.
pub fn Types.is_dereferenced(self, id: TypeId) -> Bool { @nodes[@root(id)].usage is not :unused }

// The same, without the copies.
pub fn Types.is_accessed(self, id: TypeId) -> Bool { @nodes[@root(id)].usage is :accessed }

// Returns the roots of this type and of all that lie within it, nearest first.
pub fn Types.within(self, id: TypeId) -> List<TypeId> {
  var all: List<TypeId> = [@root(id)], seen = Set.of([@root(id)]), done = 0
  while done < all.size {
    for (member, link) in @members(all[done]).sorted_by(((each, _)) => each.offset()) {
      if member is not :field(..) | :carried(..) and seen.add(@root(link.child)) {
        all.push(@root(link.child))
      }
    }

    done += 1
  }

  all
}

// Whether a word of this type, or of one within it, is followed as a pointer.
pub fn Types.has_pointers(self, id: TypeId) -> Bool {
  @within(id).any(inner => @members(inner).any(((member, link)) => {
    member is :field(..) | :carried(..) and @is_dereferenced(link.child)
  }))
}

pub fn Types.crowd(edit self, id: TypeId) { @nodes[@root(id)].is_crowded = true }

pub fn Types.is_crowded(self, id: TypeId) -> Bool { @nodes[@root(id)].is_crowded }

pub inline fn Types.next_task(edit self) -> Task? {
  edit top = try @tasks.last()
  top.to -= 1
  (member, link) = @nodes[top.owner].members[top.to]
  task = Task { instance: top.instance, member, link }
  if top.to == top.from { @tasks.pop() }
  task
}

pub fn Types.drop_tasks(edit self) { @tasks.clear() }

pub fn Types.next_merge(edit self) -> Merge? { @merges.pop() }

pub fn Types.add_instance(edit self, id: TypeId, instance: Instance) {
  root = @root(id)
  @instances.grow_to(@nodes.size, [])
  @instances[Int(root)].push(instance)
  @nodes[root].weight += 1
  if @nodes[root].usage is not :unused { @add_tasks(root, instance) }
}

// Adds a task for each of the type's members.
pub fn Types.add_tasks(edit self, root: TypeId, instance: Instance) {
  count = u32(@nodes[root].members.size)
  if count > 0 and not @nodes[root].is_crowded {
    @tasks.push(Tasks { instance, owner: root, from: 0, to: count })
  }
}

// Adds a task at each of `holder`'s instances for each member that only `other` has.
fn Types.add_missing_tasks(edit self, holder: TypeId, other: TypeId) {
  if @instances[Int(holder)].is_empty() { return }
  for at, (member, _) in @nodes[other].members {
    if @position(holder, member) is not none { continue }
    for instance in @instances[Int(holder)] {
      @tasks.push(Tasks { instance, owner: other, from: u32(at), to: u32(at + 1) })
    }
  }
}

// Returns the member's child, and adds the member if it's new.
pub fn Types.child(edit self, id: TypeId, member: Member, site: Site) -> TypeId {
  holder = @root(id)
  if not @instances.is_empty() { panic("members are all added before any instances") }
  if @position(holder, member) is some(at) { return @nodes[holder].members[at].1.child }
  child = if member is :field(_, 1 | 2) { nothing } else { @fresh() }
  match member {
    :field(..) => @mark_used(holder, :accessed)
    :part(_) | :array(..) => @nodes[child].holders.push(holder)
    :destination(..) | :source(..) => for end in [holder, child] { @mark_used(end, :copied) }
    :carried(..) => panic("that's for `carry` to add")
  }

  @add_member(holder, member, Link { child, site })
  @nodes[holder].weight += 1
  child
}

// Does the same for a carried access, which gets a task at each of the type's instances.
pub fn Types.carry(edit self, id: TypeId, offset: Int, width: Width, site: Site) -> TypeId {
  (holder, member) = (@root(id), Member.carried(offset, width))
  if @position(holder, member) is some(at) { return @nodes[holder].members[at].1.child }
  (child, position) =
    (if width == 4 { @fresh() } else { nothing }, u32(@nodes[holder].members.size))
  @add_member(holder, member, Link { child, site })
  @nodes[holder].weight += 1
  @instances.grow_to(@nodes.size, [])
  for instance in @instances[Int(holder)] {
    @tasks.push(Tasks { instance, owner: holder, from: position, to: position + 1 })
  }

  child
}

// Leaves the layouts as the code's own accesses show them. Nothing may be added or merged after it.
pub fn Types.drop_copies(edit self) {
  for edit node in @nodes {
    node.members.retain(((member, _)) => member is not :destination(..) | :source(..))
  }
}

// Names another instruction as the one that revealed a member.
pub fn Types.set_site(edit self, id: TypeId, member: Member, site: Site) {
  root = @root(id)
  at = @position(root, member) else panic("the type has that member")
  @nodes[root].members[at].1.site = site
}

inline fn Types.mark_used(edit self, root: TypeId, usage: Usage) {
  if Int(@nodes[root].usage) < Int(usage) { @mark_with_holders(root, usage) }
}

fn Types.mark_with_holders(edit self, id: TypeId, usage: Usage) {
  @unmarked.push(id)
  while @unmarked.pop() is some(next) {
    root = @root(next)
    if Int(@nodes[root].usage) >= Int(usage) { continue }
    was_unused = replace(edit @nodes[root].usage, usage) is :unused
    @unmarked.extend(@nodes[root].holders)
    if usage is :accessed { @nodes[root].holders = [] }
    if @instances.is_empty() or not was_unused { continue }
    for at in 0..@instances[Int(root)].size { @add_tasks(root, @instances[Int(root)][at]) }

    // Once there are instances, only a merge marks a type. It will go on to these.
    for other in @followers.swap_remove(root) else continue { @unmerged.push((root, other)) }
  }
}

// Merges two types if the first is ever dereferenced. There have to be instances by now.
pub fn Types.merge_once_dereferenced(edit self, id: TypeId, other: TypeId) {
  if @is_dereferenced(id) { return @merge(id, other) }
  root = @root(id)
  @followers.get_or_insert(root, []).push(other)
  @nodes[root].weight += 1
}

// Makes two types one, along with the children of the members that they share.
pub inline fn Types.merge(edit self, first: TypeId, second: TypeId) {
  if @root(first) == @root(second) { return }
  @unmerged.push((first, second))
  while @unmerged.pop() is some((a, b)) {
    var heavy = @root(a), light = @root(b)
    if @nodes[heavy].weight < @nodes[light].weight { swap(edit heavy, edit light) }
    if heavy != light { @absorb(heavy, light) }
  }
}

fn Types.absorb(edit self, heavy: TypeId, light: TypeId) {
  @mark_used(light, @nodes[heavy].usage)
  @mark_used(heavy, @nodes[light].usage)
  if not @instances.is_empty() { @move_instances(heavy, light) }

  absorbed = replace(edit @nodes[light], Node {})
  @parents[Int(light)] = heavy
  for (member, link) in absorbed.members {
    if @position(heavy, member) is some(at) {
      @unmerged.push((@nodes[heavy].members[at].1.child, link.child))
    } else {
      @add_member(heavy, member, link)
    }
  }

  // A task may still refer to the lighter type's members.
  if not @tasks.is_empty() { @nodes[light].members = take absorbed.members }
  @nodes[heavy].holders.extend(absorbed.holders)
  @nodes[heavy].weight += absorbed.weight
}

fn Types.move_instances(edit self, heavy: TypeId, light: TypeId) {
  if @nodes[heavy].is_crowded or @nodes[light].is_crowded {
    @nodes[heavy].is_crowded = true
  } else if @nodes[heavy].usage is not :unused {
    @add_missing_tasks(heavy, light)
    @add_missing_tasks(light, heavy)
  } else if @followers.swap_remove(light) is some(others) {
    @followers.get_or_insert(heavy, []).extend(others)
  }

  instances = @instances[Int(light)].take()
  @instances[Int(heavy)].extend(instances)
  if not instances.is_empty() { @merges.push(Merge { former: light, instances }) }
}
